import shading { vec2 }
import test_tabs { css, wait }
import ../looking { has_red_over_the_dome, hue_at, open_garden, redraw }

with test_tabs

test "the first flock to leave grants the Queen's first wish, to fireworks" {
  set_time_limit(20m)
  tab = open_garden()
  expect tab.is_visible("The Queen wants five noble griffins.") and tab.is_visible("0 granted")
  expect not has_red_over_the_dome(tab)

  // The five reach her 0.22 seconds apart.
  wait(16400ms)
  expect tab.value(css("#wishes progress")) == "3"

  wait(800ms)
  redraw(tab)
  expect tab.is_visible("The Queen is delighted. Now she wants five banded red, red, blue, blue.")
  expect tab.is_visible("1 granted")
  expect tab.is_visible("Only meat for two stages, and then both foods.")
  expect tab.is_visible("It can no longer suit the commission.")
  expect has_red_over_the_dome(tab)

  // New eggs lie in its nest.
  expect hue_at(tab, vec2(-36.1, -24.8)) == :pale
}
