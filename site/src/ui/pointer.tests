// What a mouse or a finger does in the garden.
import shading { vec2 }
import test_tabs { BrowserTab, css, wait }
import ../garden/world { World }
import ../looking {
  color_at, drag, garden, hue_at, open_garden, point_at, portrait_hue, redraw, tap,
}
import ../reading { read_accounts, watched_in }
import ../rules/food { Food }

with test_tabs

// ## Dishes

test "a dish can be set down, covered, uncovered, dragged and cleared" {
  set_time_limit(20m)
  tab = open_garden()
  (here, there) = (vec2(66, 36), vec2(66, -36))
  tab.click("Millet")
  tap(tab, here)
  expect hue_at(tab, here - vec2(0, 0.4)) == :gold

  tap(tab, here)
  expect hue_at(tab, here - vec2(0, 0.4)) == :pale

  tap(tab, here)
  drag(tab, here, there)
  expect hue_at(tab, here) == :green and hue_at(tab, there - vec2(0, 0.4)) == :gold

  tab.click("Clear")
  redraw(tab)
  expect hue_at(tab, there) == :green
}

test "a covered dish keeps its cover when it's dragged" {
  set_time_limit(5m)
  tab = open_garden()
  (here, there) = (vec2(66, 36), vec2(66, -36))
  for _ in 0..2 { tap(tab, here) }
  drag(tab, here, there)
  expect hue_at(tab, here) == :green and hue_at(tab, there - vec2(0, 0.4)) == :pale
}

test "of two dishes in one place, a tap covers the one on top, and a drag moves it" {
  set_time_limit(20m)
  tab = open_garden(is_paused: true)

  // Each tap on the sky serves a dish at the nearest edge of the grass.
  (sky, here, there) = (vec2(66, -70), vec2(66, -37.4), vec2(66, 36))
  for mixture in ["Millet", "Venison"] {
    tab.click(mixture)
    tap(tab, sky)
  }

  tap(tab, here)
  expect hue_at(tab, here - vec2(0, 0.4)) == :pale

  drag(tab, here, there)
  expect hue_at(tab, here - vec2(0, 0.4)) == :gold and hue_at(tab, there - vec2(0, 0.4)) == :pale
}

test "a covered dish that's dragged over a path by the pointer keeps to the grass" {
  set_time_limit(20m)
  tab = open_garden(is_paused: true)
  for _ in 0..2 { tap(tab, vec2(-20, 30)) }
  point_at(tab, vec2(-20, 30))
  tab.pointer_down()
  for x in -9..0 { point_at(tab, vec2(F32(x) * 2, 30)) }
  redraw(tab)
  expect_cover_on_the_way_at(tab, -10)

  for x in 0..=10 { point_at(tab, vec2(F32(x) * 2, 30)) }
  tab.pointer_up()
  redraw(tab)
  expect_cover_on_the_way_at(tab, 20)
}

// The way runs from (-20, 30) to (20, 30), and crosses a channel in the middle.
pub fn expect_cover_on_the_way_at(tab: BrowserTab, x: Int) {
  expect hue_at(tab, vec2(0.2, 30)) == :blue
  for along in [-20, -10, 10, 20] {
    expect hue_at(tab, vec2(F32(along), 29.6)) == (if along == x { :pale } else { :green })
  }
}

// ## Griffins

// Barley has had eight spurts, so its target is 27 + 36 + 60 seed and 81 + 72 + 12 meat.
test "tapping a griffin marks it, and shows its portrait, its diet and its chart" {
  set_time_limit(5m)
  tab = open_garden()
  feet = World.under_way().griffins[5].flight.feet()
  tap(tab, feet - vec2(0, 2))
  expect tab.texts(css("#inspector h2")) == ["Barley"]
  expect tab.texts(css("#inspector p"))
    == ["A fledgling needs 30 seed to 6 meat.", "Content, until the next growth spurt."]
  expect tab.texts(css("#inspector dd"))
    == ["120 of 123", "3 short", "162 of 165", "3 short", "Noble"]
  expect tab.count(css(".bite.seed-6")) == 20 and tab.count(css(".bite.seed-0")) == 27
  expect tab.attribute(css(".target"), "cx") == "123"
    and tab.attribute(css(".eaten"), "cy") == "162"
  expect color_at(tab, feet + vec2(0, 1.77)).b > 170
  expect portrait_hue(tab, vec2(-2.5, -1.2)) == :red
    and portrait_hue(tab, vec2(-0.6, -3.2)) == :gold
}

test "a tap on the tip of a grown griffin's wing watches it, and serves nothing" {
  set_time_limit(5m)
  tab = open_garden(is_paused: true)
  (before, wing_tip) = (read_accounts(tab), vec2(-61.4, -39))
  expect hue_at(tab, wing_tip) == :gold

  tap(tab, wing_tip)
  expect watched_in(tab) == "Marigold" and read_accounts(tab) == before
}

test "a tap on a griffin that stands before a dish watches it, and leaves the dish uncovered" {
  set_time_limit(5m)
  tab = open_garden(is_paused: true)
  drag(tab, vec2(-53.4, 34.8), vec2(-57.4, 33.4))
  tap(tab, vec2(-59.6, 33.4))
  expect watched_in(tab) == "Nutmeg" and hue_at(tab, vec2(-56.6, 32.9)) == :gold
}

test "a press on a flying griffin watches it, though it has flown on by the release" {
  set_time_limit(5m)
  tab = open_garden(is_paused: true)
  point_at(tab, World.under_way().griffins[16].flight.feet() - vec2(0, 2))
  tab.pointer_down()
  tab.press("p")
  wait(300ms)
  tab.pointer_up()
  expect watched_in(tab) == "Garnet"
}

// Each griffin is pressed in turn, and so is the place where it would be a little later.
test "a tap does the same however far the griffins fly while it's held" {
  set_time_limit(20m)
  tab = open_garden(is_paused: true)
  for griffin in World.under_way().griffins {
    if griffin.flight.velocity.length() < 20 { continue }
    body = griffin.flight.feet() - vec2(0, 2)
    for at in [body, body + griffin.flight.velocity * 0.3] {
      expect outcome_of_tap(tab, at, 400ms) == outcome_of_tap(tab, at, 0ms)
    }
  }
}

// Who's watched and what has been served, after a tap in a fresh garden whose kitchen is shut.
fn outcome_of_tap(tab: BrowserTab, at: Vec2, held: Duration) -> (Text, Food) {
  tab.reload()
  tab.type("The kitchen's menu", "Nothing at all")
  wait(200ms)
  point_at(tab, at)
  tab.pointer_down()
  tab.press("p")
  wait(held)
  tab.pointer_up()
  (watched_in(tab), read_accounts(tab).served)
}

// ## Zooming

test "zooming in enlarges the pool, and dragging the ground moves it" {
  set_time_limit(5m)
  tab = open_garden()

  // These are places on the first screen. Zooming doubles their distance from (0, -11).
  (below_pool, beside_pool) = (vec2(12, 23), vec2(42, 23))
  expect hue_at(tab, below_pool) != :blue
  tab.click("Zoom in")
  redraw(tab)
  expect hue_at(tab, below_pool) == :blue and hue_at(tab, beside_pool) != :blue

  drag(tab, vec2(0, -50), vec2(30, -50))
  expect hue_at(tab, beside_pool) == :blue
}

test "the wheel and a pinch both zoom, and a pinch serves nothing" {
  set_time_limit(5m)
  tab = open_garden()
  tab.click("Pause")
  before = read_accounts(tab)
  expect tab.is_disabled("Zoom out")
  tab.scroll_by(garden(), 0.0, -200.0)
  expect not tab.is_disabled("Zoom out")
  tab.click("Show all")
  expect tab.is_disabled("Zoom out")

  tab.finger_down(garden(), 100.0, 100.0)
  tab.finger_down(garden(), 140.0, 100.0, finger: 2)
  tab.finger_move(garden(), 200.0, 100.0, finger: 2)
  tab.finger_up(finger: 2)
  tab.finger_up()
  expect not tab.is_disabled("Zoom out") and read_accounts(tab) == before
}
