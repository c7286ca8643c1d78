// Playing in the garden with the keys alone.
import test_tabs { BrowserTab, css }
import ../looking { garden, hue_at, open_garden, pixel_of, redraw }
import ../reading { watched_in }
import ./pointer { expect_cover_on_the_way_at }

with test_tabs

fn press_keys(tab: BrowserTab, keys: [(Str, Int)]) {
  for (key, times) in keys {
    for _ in 0..times { tab.press(key) }
  }

  redraw(tab)
}

// The crosshair starts at (0, 20), and each arrow moves it by 2.
test "keys alone can serve a dish at a chosen place, cover it, drag it and watch a griffin" {
  set_time_limit(20m)
  tab = open_garden(is_paused: true)
  tab.press("tab")
  expect tab.is_focused(garden())

  press_keys(tab, [("right", 33), ("down", 8), ("enter", 1)])
  expect hue_at(tab, vec2(66, 35.6)) == :red
  (ring, wanted) = (tab.bounding_box(css(".crosshair")), pixel_of(tab, vec2(66, 36)))
  expect (ring.x + ring.width / 2.0 - wanted.0).abs() < 1.0
  expect (ring.y + ring.height / 2.0 - wanted.1).abs() < 1.0

  // On its way, the covered dish passes over the venison at (52.5, 11.7) and leaves it.
  press_keys(tab, [("enter", 1), ("shift+left", 7), ("shift+up", 12), ("shift+right", 6)])
  expect hue_at(tab, vec2(66, 35.6)) == :green and hue_at(tab, vec2(64, 11.6)) == :pale
  expect hue_at(tab, vec2(52.5, 11.3)) == :red

  press_keys(tab, [("left", 6), ("down", 6), ("enter", 1)])
  expect watched_in(tab) == "Topaz"
}

test "a covered dish that's dragged over a path by the keys keeps to the grass" {
  set_time_limit(20m)
  tab = open_garden(is_paused: true)
  tab.focus(garden())
  press_keys(tab, [("left", 10), ("down", 5), ("enter", 2)])

  // Shift is pressed afresh for each step there, and held down all the way back.
  press_keys(tab, [("shift+right", 9)])
  expect_cover_on_the_way_at(tab, -10)

  press_keys(tab, [("shift+right", 11)])
  expect_cover_on_the_way_at(tab, 20)

  tab.key_down("shift")
  press_keys(tab, [("left", 20)])
  expect_cover_on_the_way_at(tab, -20)
}

test "keys alone can look round a garden that's zoomed in" {
  set_time_limit(5m)
  tab = open_garden(is_paused: true)
  tab.click("Zoom in")
  tab.focus(garden())

  // At the left edge, the pool is where (83, 11) was on the first screen.
  press_keys(tab, [("left", 50)])
  expect hue_at(tab, vec2(76, 20)) == :blue and hue_at(tab, vec2(12, 23)) != :blue
}
