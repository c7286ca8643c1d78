import shading { Vec2, vec2 }
import test_tabs { BrowserTab, css, open_tab, wait }
import ./garden/world { World }
import ./looking {
  color_at, drag, garden, has_red_over_the_dome, hue_at, hue_of, open_garden, pixel_of, point_at,
  portrait_hue, redraw, tap,
}
import ./reading { Ledger, read_accounts, units, watched_in }
import ./rules/food { Food }

with test_tabs

test "a dish can be set down, covered, uncovered, dragged and cleared" {
  set_time_limit(20m)
  tab = open_garden()
  (here, there) = (vec2(66, 36), vec2(66, -36))
  tab.click("Millet")
  tap(tab, here)
  expect hue_at(tab, here - vec2(0, 0.4)) == :gold

  tap(tab, here)
  expect hue_at(tab, here - vec2(0, 0.4)) == :pale

  tap(tab, here)
  drag(tab, here, there)
  expect hue_at(tab, here) == :green and hue_at(tab, there - vec2(0, 0.4)) == :gold

  tab.click("Clear")
  redraw(tab)
  expect hue_at(tab, there) == :green
}

test "a covered dish keeps its cover when it's dragged" {
  set_time_limit(5m)
  tab = open_garden()
  (here, there) = (vec2(66, 36), vec2(66, -36))
  for _ in 0..2 { tap(tab, here) }
  drag(tab, here, there)
  expect hue_at(tab, here) == :green and hue_at(tab, there - vec2(0, 0.4)) == :pale
}

test "of two dishes in one place, a tap covers the one on top, and a drag moves it" {
  set_time_limit(20m)
  tab = open_garden(is_paused: true)

  // Each tap on the sky serves a dish at the nearest edge of the grass.
  (sky, here, there) = (vec2(66, -70), vec2(66, -37.4), vec2(66, 36))
  for mixture in ["Millet", "Venison"] {
    tab.click(mixture)
    tap(tab, sky)
  }

  tap(tab, here)
  expect hue_at(tab, here - vec2(0, 0.4)) == :pale

  drag(tab, here, there)
  expect hue_at(tab, here - vec2(0, 0.4)) == :gold and hue_at(tab, there - vec2(0, 0.4)) == :pale
}

// Barley has had eight spurts, so its target is 27 + 36 + 60 seed and 81 + 72 + 12 meat.
test "tapping a griffin marks it, and shows its portrait, its diet and its chart" {
  set_time_limit(5m)
  tab = open_garden()
  feet = World.under_way().griffins[5].flight.feet()
  tap(tab, feet - vec2(0, 2))
  expect tab.texts(css("#inspector h2")) == ["Barley"]
  expect tab.texts(css("#inspector p"))
    == ["A fledgling needs 30 seed to 6 meat.", "Content, until the next growth spurt."]
  expect tab.texts(css("#inspector dd"))
    == ["120 of 123", "3 short", "162 of 165", "3 short", "Noble"]
  expect tab.count(css(".bite.seed-6")) == 20 and tab.count(css(".bite.seed-0")) == 27
  expect tab.attribute(css(".target"), "cx") == "123"
    and tab.attribute(css(".eaten"), "cy") == "162"
  expect color_at(tab, feet + vec2(0, 1.77)).b > 170
  expect portrait_hue(tab, vec2(-2.5, -1.2)) == :red
    and portrait_hue(tab, vec2(-0.6, -3.2)) == :gold
}

test "a tap on the tip of a grown griffin's wing watches it, and serves nothing" {
  set_time_limit(5m)
  tab = open_garden(is_paused: true)
  (before, wing_tip) = (read_accounts(tab), vec2(-61.4, -39))
  expect hue_at(tab, wing_tip) == :gold

  tap(tab, wing_tip)
  expect watched_in(tab) == "Marigold" and read_accounts(tab) == before
}

test "a tap on a griffin that stands before a dish watches it, and leaves the dish uncovered" {
  set_time_limit(5m)
  tab = open_garden(is_paused: true)
  drag(tab, vec2(-53.4, 34.8), vec2(-57.4, 33.4))
  tap(tab, vec2(-59.6, 33.4))
  expect watched_in(tab) == "Nutmeg" and hue_at(tab, vec2(-56.6, 32.9)) == :gold
}

test "a press on a flying griffin watches it, though it has flown on by the release" {
  set_time_limit(5m)
  tab = open_garden(is_paused: true)
  point_at(tab, World.under_way().griffins[16].flight.feet() - vec2(0, 2))
  tab.pointer_down()
  tab.press("p")
  wait(300ms)
  tab.pointer_up()
  expect watched_in(tab) == "Garnet"
}

// Each griffin is pressed in turn, and so is the place where it would be a little later.
test "a tap does the same however far the griffins fly while it's held" {
  set_time_limit(20m)
  tab = open_garden(is_paused: true)
  for griffin in World.under_way().griffins {
    if griffin.flight.velocity.length() < 20 { continue }
    body = griffin.flight.feet() - vec2(0, 2)
    for at in [body, body + griffin.flight.velocity * 0.3] {
      expect outcome_of_tap(tab, at, 400ms) == outcome_of_tap(tab, at, 0ms)
    }
  }
}

// Who's watched and what has been served, after a tap in a fresh garden whose kitchen is shut.
fn outcome_of_tap(tab: BrowserTab, at: Vec2, held: Duration) -> (Text, Food) {
  tab.reload()
  tab.type("The kitchen's menu", "Nothing at all")
  wait(200ms)
  point_at(tab, at)
  tab.pointer_down()
  tab.press("p")
  wait(held)
  tab.pointer_up()
  (watched_in(tab), read_accounts(tab).served)
}

test "zooming in enlarges the pool, and dragging the ground moves it" {
  set_time_limit(5m)
  tab = open_garden()

  // These are places on the first screen. Zooming doubles their distance from (0, -11).
  (below_pool, beside_pool) = (vec2(12, 23), vec2(42, 23))
  expect hue_at(tab, below_pool) != :blue
  tab.click("Zoom in")
  redraw(tab)
  expect hue_at(tab, below_pool) == :blue and hue_at(tab, beside_pool) != :blue

  drag(tab, vec2(0, -50), vec2(30, -50))
  expect hue_at(tab, beside_pool) == :blue
}

test "the wheel and a pinch both zoom, and a pinch serves nothing" {
  set_time_limit(5m)
  tab = open_garden()
  tab.click("Pause")
  before = read_accounts(tab)
  expect tab.is_disabled("Zoom out")
  tab.scroll_by(garden(), 0.0, -200.0)
  expect not tab.is_disabled("Zoom out")
  tab.click("Show all")
  expect tab.is_disabled("Zoom out")

  tab.finger_down(garden(), 100.0, 100.0)
  tab.finger_down(garden(), 140.0, 100.0, finger: 2)
  tab.finger_move(garden(), 200.0, 100.0, finger: 2)
  tab.finger_up(finger: 2)
  tab.finger_up()
  expect not tab.is_disabled("Zoom out") and read_accounts(tab) == before
}

// Sorrel is 56 seconds old at first, and becomes a fledgling at 72.
test "pausing stops a griffin from growing, and hurrying makes it grow four times as fast" {
  set_time_limit(5m)
  tab = open_garden()
  tab.click("Pause")
  wait(20s)
  tab.click("Hurry")
  wait(3500ms)
  expect tab.is_visible("A cub needs 12 seed to 24 meat.")
  wait(1s)
  expect tab.is_visible("A fledgling needs 30 seed to 6 meat.")
}

// With no GPU, no time passes. Juniper is 55.8 seconds old, Garnet 16.8 and Quince 133.1.
test "the panel names a griffin's bands, and gives the seconds left in its stage" {
  tab = open_tab("/")
  tab.press("n")
  expect tab.texts(css("#bands > div")) == ["Bands: blue", "17 seconds left in this stage."]
  for _ in 0..5 { tab.press("n") }
  expect tab.texts(css("#bands > div")) == ["No bands yet.", "20 seconds left in this stage."]
  for _ in 0..8 { tab.press("n") }
  expect tab.texts(css("#bands > div"))
    == ["Bands: blue, blue, blue", "11 seconds left in this stage."]
}

// Saffron has had its last spurt at first, and leaves ten seconds later.
test "a full-grown griffin that has eaten its fill isn't said to await a spurt" {
  set_time_limit(5m)
  tab = open_garden()
  for _ in 0..10 { tab.click("Previous griffin") }
  wait(9s)
  expect watched_in(tab) == "Saffron"
  expect tab.texts(css("#inspector p"))[1] == "Full grown, and content."
}

test "the first flock to leave grants the Queen's first wish, to fireworks" {
  set_time_limit(20m)
  tab = open_garden()
  expect tab.is_visible("The Queen wants five noble griffins.") and tab.is_visible("0 granted")
  expect not has_red_over_the_dome(tab)

  // The five reach her 0.22 seconds apart.
  wait(16400ms)
  expect tab.value(css("#wishes progress")) == "3"

  wait(800ms)
  redraw(tab)
  expect tab.is_visible("The Queen is delighted. Now she wants five banded red, red, blue, blue.")
  expect tab.is_visible("1 granted")
  expect tab.is_visible("Only meat for two stages, and then both foods.")
  expect tab.is_visible("It can no longer suit the commission.")
  expect has_red_over_the_dome(tab)

  // New eggs lie in its nest.
  expect hue_at(tab, vec2(-36.1, -24.8)) == :pale
}

test "the accounts add up, and a full dish of stew adds 96 seed and 192 meat to them" {
  tab = open_tab("/")
  before = read_accounts(tab)
  for key in ["a", "a", "s"] { tab.press(key) }
  after = read_accounts(tab)
  stew = units(96, 192)
  expect after
    == Ledger { ..before, in_dishes: before.in_dishes.plus(stew), served: before.served.plus(stew) }

  tab.click("Clear")
  Ledger { in_dishes, in_griffins, flown, cleared, served } = read_accounts(tab)
  expect in_dishes == units(0, 0) and cleared == after.in_dishes
  expect in_griffins.plus(flown).plus(cleared) == served
}

test "keys pick a dish, change the watched griffin and open the help" {
  tab = open_tab("/")
  for key in ["d", "a", "a", "n"] { tab.press(key) }
  expect tab.texts(css(".tray [aria-pressed=true]")) == ["Stew"]
  expect tab.texts(css("#inspector h2")) == ["Juniper"]

  tab.press("?")
  expect tab.is_visible("Watch the next griffin")
  for topic in [
    "earns a band", "commissions", "Queen’s book", "bites are left", "strands", "Undo puts back",
  ] {
    expect tab.has_text(css("dialog"), topic)
  }

  tab.click("Back to the garden")
  expect not tab.is_visible("Watch the next griffin")
}

test "keys pause and hurry, and the arrows go round the griffins both ways" {
  tab = open_tab("/")
  tab.press("p")
  expect tab.attribute("Pause", "aria-pressed") == "true"
  tab.press("h")
  expect tab.attribute("Pause", "aria-pressed") == "false"
  expect tab.attribute("Hurry", "aria-pressed") == "true"

  for _ in 0..11 { tab.click("Previous griffin") }
  expect tab.texts(css("#inspector h2")) == ["Fig"]
  tab.click("Next griffin")
  expect tab.texts(css("#inspector h2")) == ["Saffron"]
}

test "after ordering a menu, N watches the next griffin and leaves the menu" {
  set_time_limit(5m)
  tab = open_garden()
  tab.type("The kitchen's menu", "Nothing but pie")
  tab.focus("The kitchen's menu")
  tab.press("n")
  expect tab.is_visible("The cook serves only pie.") and watched_in(tab) == "Juniper"
}

// There are fewer than 24 controls, so Tab goes round them all, and any that's added later.
test "the keys work whichever control has the focus, and none changes the menu" {
  set_time_limit(5m)
  tab = open_tab("/")
  var has_met_the_menu = false
  for _ in 0..24 {
    tab.press("tab")
    if tab.is_focused("The kitchen's menu") { has_met_the_menu = true }
    for (key, lit) in [("a", "Sausage"), ("d", "Venison"), ("h", "Hurry"), ("p", "Pause")] {
      tab.press(key)
      expect tab.attribute(lit, "aria-pressed") == "true"
    }

    before = watched_in(tab)
    tab.press("n")
    expect watched_in(tab) != before and tab.value("The kitchen's menu") == "whim"
  }

  expect has_met_the_menu
}

// The crosshair starts at (0, 20), and each arrow moves it by 2.
test "keys alone can serve a dish at a chosen place, cover it, drag it and watch a griffin" {
  set_time_limit(20m)
  tab = open_garden(is_paused: true)
  tab.press("tab")
  expect tab.is_focused(garden())

  press_keys(tab, [("right", 33), ("down", 8), ("enter", 1)])
  expect hue_at(tab, vec2(66, 35.6)) == :red
  (ring, wanted) = (tab.bounding_box(css(".crosshair")), pixel_of(tab, vec2(66, 36)))
  expect (ring.x + ring.width / 2.0 - wanted.0).abs() < 1.0
  expect (ring.y + ring.height / 2.0 - wanted.1).abs() < 1.0

  // On its way, the covered dish passes over the venison at (52.5, 11.7) and leaves it.
  press_keys(tab, [("enter", 1), ("shift+left", 7), ("shift+up", 12), ("shift+right", 6)])
  expect hue_at(tab, vec2(66, 35.6)) == :green and hue_at(tab, vec2(64, 11.6)) == :pale
  expect hue_at(tab, vec2(52.5, 11.3)) == :red

  press_keys(tab, [("left", 6), ("down", 6), ("enter", 1)])
  expect watched_in(tab) == "Topaz"
}

test "a covered dish that's dragged over a path by the pointer keeps to the grass" {
  set_time_limit(20m)
  tab = open_garden(is_paused: true)
  for _ in 0..2 { tap(tab, vec2(-20, 30)) }
  point_at(tab, vec2(-20, 30))
  tab.pointer_down()
  for x in -9..0 { point_at(tab, vec2(F32(x) * 2, 30)) }
  redraw(tab)
  expect_cover_on_the_way_at(tab, -10)

  for x in 0..=10 { point_at(tab, vec2(F32(x) * 2, 30)) }
  tab.pointer_up()
  redraw(tab)
  expect_cover_on_the_way_at(tab, 20)
}

test "a covered dish that's dragged over a path by the keys keeps to the grass" {
  set_time_limit(20m)
  tab = open_garden(is_paused: true)
  tab.focus(garden())
  press_keys(tab, [("left", 10), ("down", 5), ("enter", 2)])

  // Shift is pressed afresh for each step there, and held down all the way back.
  press_keys(tab, [("shift+right", 9)])
  expect_cover_on_the_way_at(tab, -10)

  press_keys(tab, [("shift+right", 11)])
  expect_cover_on_the_way_at(tab, 20)

  tab.key_down("shift")
  press_keys(tab, [("left", 20)])
  expect_cover_on_the_way_at(tab, -20)
}

// The way runs from (-20, 30) to (20, 30), and crosses a channel in the middle.
fn expect_cover_on_the_way_at(tab: BrowserTab, x: Int) {
  expect hue_at(tab, vec2(0.2, 30)) == :blue
  for along in [-20, -10, 10, 20] {
    expect hue_at(tab, vec2(F32(along), 29.6)) == (if along == x { :pale } else { :green })
  }
}

test "keys alone can look round a garden that's zoomed in" {
  set_time_limit(5m)
  tab = open_garden(is_paused: true)
  tab.click("Zoom in")
  tab.focus(garden())

  // At the left edge, the pool is where (83, 11) was on the first screen.
  press_keys(tab, [("left", 50)])
  expect hue_at(tab, vec2(76, 20)) == :blue and hue_at(tab, vec2(12, 23)) != :blue
}

fn press_keys(tab: BrowserTab, keys: [(Str, Int)]) {
  for (key, times) in keys {
    for _ in 0..times { tab.press(key) }
  }

  redraw(tab)
}

test "the tray shows what's in a bite" {
  tab = open_tab("/")
  tab.click("Pilaf")
  expect tab.attribute("Pilaf", "data-tip") == "4 seed and 2 meat in each bite"
  expect tab.count(css(".tray [aria-pressed=true] .seed")) == 4
  expect tab.count(css(".tray [aria-pressed=true] .meat")) == 2
}

test "the kitchen says what it's serving" {
  tab = open_tab("/")
  expect tab.is_visible("The cook serves millet and venison.")
  tab.type("The kitchen's menu", "Nothing but stew")
  expect tab.is_visible("The cook serves only stew.")
  tab.type("The kitchen's menu", "Nothing at all")
  expect tab.is_visible("The kitchen is shut. It's up to you.")
}

test "the page fits a phone, where a finger can serve a dish" {
  set_time_limit(5m)
  tab = open_garden()
  tab.resize(390, 800)
  redraw(tab)
  expect not tab.overflows_horizontally(css("html"))
  expect hue_of(tab.color_at(css("#garden"), 60.0, 245.0)) == :green

  tab.finger_down(css("#garden"), 60.0, 246.0)
  tab.finger_up()
  redraw(tab)
  expect hue_of(tab.color_at(css("#garden"), 60.0, 245.0)) == :red
}

test "someone who asks for less motion finds the garden paused" {
  set_time_limit(5m)
  tab = open_tab("/")
  expect tab.attribute("Pause", "aria-pressed") == "false"
  tab.set_reduced_motion(true)
  tab.reload()
  expect tab.attribute("Pause", "aria-pressed") == "true"
}
