// The garden's pace.
import test_tabs { open_tab, wait }
import ../looking { open_garden }

with test_tabs

// Sorrel is 56 seconds old at first, and becomes a fledgling at 72.
test "pausing stops a griffin from growing, and hurrying makes it grow four times as fast" {
  set_time_limit(5m)
  tab = open_garden()
  tab.click("Pause")
  wait(20s)
  tab.click("Hurry")
  wait(3500ms)
  expect tab.is_visible("A cub needs 12 seed to 24 meat.")
  wait(1s)
  expect tab.is_visible("A fledgling needs 30 seed to 6 meat.")
}

test "someone who asks for less motion finds the garden paused" {
  set_time_limit(5m)
  tab = open_tab("/")
  expect tab.attribute("Pause", "aria-pressed") == "false"
  tab.set_reduced_motion(true)
  tab.reload()
  expect tab.attribute("Pause", "aria-pressed") == "true"
}
