import shading { vec2 }
import test_tabs { css, open_tab, wait }
import ./looking { has_red_over_the_dome, hue_at, hue_of, open_garden, redraw }
import ./reading { Ledger, read_accounts, units, watched_in }

with test_tabs

// Sorrel is 56 seconds old at first, and becomes a fledgling at 72.
test "pausing stops a griffin from growing, and hurrying makes it grow four times as fast" {
  set_time_limit(5m)
  tab = open_garden()
  tab.click("Pause")
  wait(20s)
  tab.click("Hurry")
  wait(3500ms)
  expect tab.is_visible("A cub needs 12 seed to 24 meat.")
  wait(1s)
  expect tab.is_visible("A fledgling needs 30 seed to 6 meat.")
}

// With no GPU, no time passes. Juniper is 55.8 seconds old, Garnet 16.8 and Quince 133.1.
test "the panel names a griffin's bands, and gives the seconds left in its stage" {
  tab = open_tab("/")
  tab.press("n")
  expect tab.texts(css("#bands > div")) == ["Bands: blue", "17 seconds left in this stage."]
  for _ in 0..5 { tab.press("n") }
  expect tab.texts(css("#bands > div")) == ["No bands yet.", "20 seconds left in this stage."]
  for _ in 0..8 { tab.press("n") }
  expect tab.texts(css("#bands > div"))
    == ["Bands: blue, blue, blue", "11 seconds left in this stage."]
}

// Saffron has had its last spurt at first, and leaves ten seconds later.
test "a full-grown griffin that has eaten its fill isn't said to await a spurt" {
  set_time_limit(5m)
  tab = open_garden()
  for _ in 0..10 { tab.click("Previous griffin") }
  wait(9s)
  expect watched_in(tab) == "Saffron"
  expect tab.texts(css("#inspector p"))[1] == "Full grown, and content."
}

test "the first flock to leave grants the Queen's first wish, to fireworks" {
  set_time_limit(20m)
  tab = open_garden()
  expect tab.is_visible("The Queen wants five noble griffins.") and tab.is_visible("0 granted")
  expect not has_red_over_the_dome(tab)

  // The five reach her 0.22 seconds apart.
  wait(16400ms)
  expect tab.value(css("#wishes progress")) == "3"

  wait(800ms)
  redraw(tab)
  expect tab.is_visible("The Queen is delighted. Now she wants five banded red, red, blue, blue.")
  expect tab.is_visible("1 granted")
  expect tab.is_visible("Only meat for two stages, and then both foods.")
  expect tab.is_visible("It can no longer suit the commission.")
  expect has_red_over_the_dome(tab)

  // New eggs lie in its nest.
  expect hue_at(tab, vec2(-36.1, -24.8)) == :pale
}

test "the accounts add up, and a full dish of stew adds 96 seed and 192 meat to them" {
  tab = open_tab("/")
  before = read_accounts(tab)
  for key in ["a", "a", "s"] { tab.press(key) }
  after = read_accounts(tab)
  stew = units(96, 192)
  expect after
    == Ledger { ..before, in_dishes: before.in_dishes.plus(stew), served: before.served.plus(stew) }

  tab.click("Clear")
  Ledger { in_dishes, in_griffins, flown, cleared, served } = read_accounts(tab)
  expect in_dishes == units(0, 0) and cleared == after.in_dishes
  expect in_griffins.plus(flown).plus(cleared) == served
}

test "the tray shows what's in a bite" {
  tab = open_tab("/")
  tab.click("Pilaf")
  expect tab.attribute("Pilaf", "data-tip") == "4 seed and 2 meat in each bite"
  expect tab.count(css(".tray [aria-pressed=true] .seed")) == 4
  expect tab.count(css(".tray [aria-pressed=true] .meat")) == 2
}

test "the kitchen says what it's serving" {
  tab = open_tab("/")
  expect tab.is_visible("The cook serves millet and venison.")
  tab.type("The kitchen's menu", "Nothing but stew")
  expect tab.is_visible("The cook serves only stew.")
  tab.type("The kitchen's menu", "Nothing at all")
  expect tab.is_visible("The kitchen is shut. It's up to you.")
}

test "the page fits a phone, where a finger can serve a dish" {
  set_time_limit(5m)
  tab = open_garden()
  tab.resize(390, 800)
  redraw(tab)
  expect not tab.overflows_horizontally(css("html"))
  expect hue_of(tab.color_at(css("#garden"), 60.0, 245.0)) == :green

  tab.finger_down(css("#garden"), 60.0, 246.0)
  tab.finger_up()
  redraw(tab)
  expect hue_of(tab.color_at(css("#garden"), 60.0, 245.0)) == :red
}

test "someone who asks for less motion finds the garden paused" {
  set_time_limit(5m)
  tab = open_tab("/")
  expect tab.attribute("Pause", "aria-pressed") == "false"
  tab.set_reduced_motion(true)
  tab.reload()
  expect tab.attribute("Pause", "aria-pressed") == "true"
}
