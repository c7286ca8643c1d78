import test_tabs { open_tab, wait }
import ./looking { color_at, hue_at, open_garden }

with test_tabs

test "the garden has lawns, paths and a pool" {
  set_time_limit(2m)
  tab = open_garden()
  expect hue_at(tab, vec2(-20, -39)) == :green
  expect hue_at(tab, vec2(40, 46)) == :gray
  expect hue_at(tab, vec2(6, 6)) == :blue
}

test "the palace has a blue dome, pale walls and a sky behind it" {
  set_time_limit(2m)
  tab = open_garden()
  expect hue_at(tab, vec2(-2, -67)) == :blue and color_at(tab, vec2(-2, -67)).r < 80
  expect hue_at(tab, vec2(42.5, -53)) == :pale
  expect hue_at(tab, vec2(22, -73)) is :blue
}

test "a browser with no GPU is told so" {
  expect open_tab("/").is_visible("This page needs a browser that has WebGPU.")
}
