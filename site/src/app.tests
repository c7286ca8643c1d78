import shading { Vec2, direction, vec2 }
import test_tabs { BrowserTab, TestColor, becomes_true, css, open_tab, wait }
import ./art/anatomy
import ./art/figure { Body, Figure }
import ./garden/layout
import ./garden/ribbons { Stitch }
import ./garden/world { World }
import ./looking {
  Hue, bands_in_portrait, color_at, drag, garden, has_red_over_the_dome, hue_at, hue_of,
  hurry_through, open_garden, pixel_of, point_at, portrait_hue, redraw, tap,
}
import ./reading { Ledger, read_accounts, units }
import ./rules/food { Food }

with test_tabs

test "the garden has lawns, paths and a pool" {
  set_time_limit(5m)
  tab = open_garden()
  expect hue_at(tab, vec2(-62, -12)) == :green
  expect hue_at(tab, vec2(40, 46)) == :gray
  expect hue_at(tab, vec2(6, 6)) == :blue
}

test "the palace has a blue dome, pale walls and a sky behind it" {
  set_time_limit(5m)
  tab = open_garden()
  expect hue_at(tab, vec2(-2, -67)) == :blue and color_at(tab, vec2(-2, -67)).r < 80
  expect hue_at(tab, vec2(42.5, -53)) == :pale
  expect hue_at(tab, vec2(22, -73)) is :blue
}

test "nests, trees and the fountain stand in their places" {
  set_time_limit(5m)
  tab = open_garden()
  nest = color_at(tab, vec2(-44, -23.5))
  expect nest.r > nest.g > nest.b
  expect hue_at(tab, vec2(-52.5, -52)) == :green
  expect hue_at(tab, vec2(0, -0.5)) == :pale
}

test "each dish that no griffin is near shows its mixture's color" {
  set_time_limit(5m)
  (tab, world) = (open_garden(), World.under_way())
  var hues = Set<Hue>()
  for dish in world.banquet.dishes {
    at = layout.from_spot(dish.at)
    if world.griffins.any(griffin => (griffin.flight.feet() - at).length() < 9) { continue }
    expect hue_at(tab, at - vec2(0, 0.4)) == (if dish.mixture == :millet { :gold } else { :red })
    hues.add(hue_at(tab, at - vec2(0, 0.4)))
  }

  expect hues.size == 2
}

test "a sleeping griffin has red haunches behind, gold wings above and a pale head in front" {
  set_time_limit(5m)
  (tab, world) = (open_garden(), World.under_way())
  sleeper = world.griffins.first_where(griffin => griffin.drowsiness == 1) else panic("none sleeps")
  (feet, ahead) = (sleeper.flight.feet(), sleeper.flight.facing)
  unit = Body.of(world.banquet.diets[sleeper.seat]).frame * 1.1
  expect hue_at(tab, feet + vec2(-2.2 * ahead, -1.2) * unit) == :red
  expect hue_at(tab, feet + vec2(-0.4 * ahead, -3.2) * unit) == :gold
  expect hue_at(tab, feet + vec2(2.1 * ahead, -2.1) * unit) == :pale
}

test "each fresh ribbon that nothing covers is gold for seed, or red for meat" {
  set_time_limit(5m)
  (tab, world) = (open_garden(), World.under_way())
  var hues = Set<Hue>()
  for stitch in world.ribbons.stitches {
    if stitch.sewn_at < -9.0 or not is_in_the_open(stitch, world) { continue }
    expect hue_at(tab, stitch.to.at) == (if stitch.seed_share == 1 { :gold } else { :red })
    hues.add(hue_at(tab, stitch.to.at))
  }

  expect hues.size == 2
}

fn is_in_the_open(stitch: Stitch, world: World) -> Bool {
  at = stitch.to.at

  // The watched griffin's ring of sight is drawn over the ribbons, and has flown on a little.
  from_ring = ((at - world.griffins[10].flight.at).length() - 46).abs()
  stitch.to.across.length() > 0.9
    and from_ring > 6
    and world.griffins.all(griffin => (griffin.flight.feet() - at).length() > 12)
    and world.banquet.dishes.all(dish => (layout.from_spot(dish.at) - at).length() > 5)
    and world.ribbons.stitches.all(
      other => other.seed_share == stitch.seed_share
        or other.sewn_at < stitch.sewn_at
        or (other.to.at - at).length() > 2
    )
}

test "the ribbon to seed cake has five times as much gold as red, and to stew half as much" {
  set_time_limit(20m)
  (dish, percent) = each(("Seed cake", 83), ("Stew", 33))
  expect (gold_in_ribbons_to(dish) - percent).abs() <= 5
}

// Lures Nutmeg's flock over the left-hand path, and gives the percentage of the ribbons' width
// there that's gold. The rest is red.
fn gold_in_ribbons_to(dish: Str) -> Int {
  tab = open_garden()
  tab.type("The kitchen's menu", "Nothing at all")
  tab.click(dish)
  tap(tab, vec2(-16, -26))
  wait(4s)
  tab.click("Pause")
  tab.click("Zoom in")
  redraw(tab)

  // Zooming doubles each place's distance from (0, -11).
  hues = List.filled_by(480, k => hue_at(tab, vec2(F32(k % 240) * 0.23 - 81, F32(k / 240) * 2 + 3)))
  (gold, red) = (hues.count(hue => hue == :gold), hues.count(hue => hue == :red))
  expect gold + red > 30
  tab.close()
  gold * 100 / (gold + red)
}

test "at night the lawns are dark, and the lanterns and the palace are lit" {
  set_time_limit(20m)
  tab = open_garden()
  (lawn, by_lantern, door) = (vec2(-30, -40), vec2(76.5, 39.5), vec2(0, -53))
  (lawn_by_day, lantern_by_day) = (color_at(tab, lawn), color_at(tab, by_lantern))
  expect hue_at(tab, door) != :gold

  hurry_through(tab, 100s)
  expect color_at(tab, lawn).g < lawn_by_day.g * 2 / 3
  expect color_at(tab, by_lantern).r > lantern_by_day.r
  expect hue_at(tab, door) == :gold
}

test "a dish can be set down, covered, uncovered, dragged and cleared" {
  set_time_limit(20m)
  tab = open_garden()
  (here, there) = (vec2(66, 36), vec2(66, -36))
  tab.click("Millet")
  tap(tab, here)
  expect hue_at(tab, here - vec2(0, 0.4)) == :gold

  tap(tab, here)
  expect hue_at(tab, here - vec2(0, 0.4)) == :pale

  tap(tab, here)
  drag(tab, here, there)
  expect hue_at(tab, here) == :green and hue_at(tab, there - vec2(0, 0.4)) == :gold

  tab.click("Clear")
  redraw(tab)
  expect hue_at(tab, there) == :green
}

test "a covered dish keeps its cover when it's dragged" {
  set_time_limit(5m)
  tab = open_garden()
  (here, there) = (vec2(66, 36), vec2(66, -36))
  for _ in 0..2 { tap(tab, here) }
  drag(tab, here, there)
  expect hue_at(tab, here) == :green and hue_at(tab, there - vec2(0, 0.4)) == :pale
}

test "of two dishes in one place, a tap covers the one on top, and a drag moves it" {
  set_time_limit(20m)
  tab = open_garden(is_paused: true)

  // Each tap on the sky serves a dish at the nearest edge of the grass.
  (sky, here, there) = (vec2(66, -70), vec2(66, -37.4), vec2(66, 36))
  for mixture in ["Millet", "Venison"] {
    tab.click(mixture)
    tap(tab, sky)
  }

  tap(tab, here)
  expect hue_at(tab, here - vec2(0, 0.4)) == :pale

  drag(tab, here, there)
  expect hue_at(tab, here - vec2(0, 0.4)) == :gold and hue_at(tab, there - vec2(0, 0.4)) == :pale
}

// Barley has had eight spurts, so its target is 27 + 36 + 60 seed and 81 + 72 + 12 meat.
test "tapping a griffin marks it, and shows its portrait, its diet and its chart" {
  set_time_limit(5m)
  tab = open_garden()
  feet = World.under_way().griffins[5].flight.feet()
  tap(tab, feet - vec2(0, 2))
  expect tab.texts(css("#inspector h2")) == ["Barley"]
  expect tab.texts(css("#inspector p"))
    == ["A fledgling needs 30 seed to 6 meat.", "Content, until the next growth spurt."]
  expect tab.texts(css("#inspector dd"))
    == ["120 of 123", "3 short", "162 of 165", "3 short", "Noble"]
  expect tab.count(css(".bite.seed-6")) == 20 and tab.count(css(".bite.seed-0")) == 27
  expect tab.attribute(css(".target"), "cx") == "123"
    and tab.attribute(css(".eaten"), "cy") == "162"
  expect color_at(tab, feet + vec2(0, 1.77)).b > 170
  expect portrait_hue(tab, vec2(-2.5, -1.2)) == :red
    and portrait_hue(tab, vec2(-0.6, -3.2)) == :gold
}

test "the ring of sight is drawn round the watched griffin, 46 units out" {
  set_time_limit(5m)
  tab = open_garden(is_paused: true)
  eye = World.under_way().griffins[10].flight.at
  arc = List.filled_by(30, k => eye + direction(0.2 + F32(k) * 0.004) * 46)
  with_ring = arc.map(at => color_at(tab, at).r)

  tab.click("Next griffin")
  redraw(tab)
  dots = List.filled_by(30, k => with_ring[k] - color_at(tab, arc[k]).r).count(paler => paler > 40)
  expect 5 <= dots <= 20
}

test "a tap on the tip of a grown griffin's wing watches it, and serves nothing" {
  set_time_limit(5m)
  tab = open_garden(is_paused: true)
  (before, wing_tip) = (read_accounts(tab), vec2(-61.4, -39))
  expect hue_at(tab, wing_tip) == :gold

  tap(tab, wing_tip)
  expect watched_in(tab) == "Marigold" and read_accounts(tab) == before
}

test "a tap on a griffin that stands before a dish watches it, and leaves the dish uncovered" {
  set_time_limit(5m)
  tab = open_garden(is_paused: true)
  drag(tab, vec2(-53.4, 34.8), vec2(-57.4, 33.4))
  tap(tab, vec2(-59.6, 33.4))
  expect watched_in(tab) == "Nutmeg" and hue_at(tab, vec2(-56.6, 32.9)) == :gold
}

test "a press on a flying griffin watches it, though it has flown on by the release" {
  set_time_limit(5m)
  tab = open_garden(is_paused: true)
  point_at(tab, World.under_way().griffins[16].flight.feet() - vec2(0, 2))
  tab.pointer_down()
  tab.press("p")
  wait(300ms)
  tab.pointer_up()
  expect watched_in(tab) == "Garnet"
}

// Each griffin is pressed in turn, and so is the place where it would be a little later.
test "a tap does the same however far the griffins fly while it's held" {
  set_time_limit(20m)
  tab = open_garden(is_paused: true)
  for griffin in World.under_way().griffins {
    if griffin.flight.velocity.length() < 20 { continue }
    body = griffin.flight.feet() - vec2(0, 2)
    for at in [body, body + griffin.flight.velocity * 0.3] {
      expect outcome_of_tap(tab, at, 400ms) == outcome_of_tap(tab, at, 0ms)
    }
  }
}

// Who's watched and what has been served, after a tap in a fresh garden whose kitchen is shut.
fn outcome_of_tap(tab: BrowserTab, at: Vec2, held: Duration) -> (Text, Food) {
  tab.reload()
  tab.type("The kitchen's menu", "Nothing at all")
  wait(200ms)
  point_at(tab, at)
  tab.pointer_down()
  tab.press("p")
  wait(held)
  tab.pointer_up()
  (watched_in(tab), read_accounts(tab).served)
}

fn watched_in(tab: BrowserTab) -> Text { tab.texts(css("#inspector h2"))[0] }

test "a griffin raised on pilaf has far more wing, and one raised on stew far more haunch" {
  set_time_limit(20m)
  (on_pilaf, on_stew) = (hindquarters_after("pilaf"), hindquarters_after("stew"))
  expect on_pilaf.count(hue => hue == :gold) > on_stew.count(hue => hue == :gold) * 2
  expect on_stew.count(hue => hue == :red) * 2 > on_pilaf.count(hue => hue == :red) * 3
}

// Raises the youngest griffin on one dish, and samples its portrait behind the shoulder.
fn hindquarters_after(dish: Str) -> List<Hue> {
  tab = open_garden()
  for _ in 0..5 { tab.click("Next griffin") }
  tab.type("The kitchen's menu", "Nothing but {dish}")
  tab.click("Hurry")
  tab.set_frame_rate(4)
  wait(28s)
  tab.set_frame_rate(10)
  expect becomes_true(3s, () => tab.is_visible("Eating {dish}."))

  // It's nearly at the end of its last meal.
  wait(500ms)
  expect tab.is_visible("Eating {dish}.")
  tab.click("Pause")
  redraw(tab)
  hues = List.filled_by(240, k => portrait_hue(tab, (vec2(F32(k % 12), F32(k / 12)) + 0.5) / -2))
  tab.close()
  hues
}

// Tansy is asleep with two blue bands, so its tail lies level.
test "a griffin's bands show in its portrait, and in the garden when it's zoomed in" {
  set_time_limit(5m)
  tab = open_garden(is_paused: true)
  for _ in 0..4 { tab.click("Previous griffin") }
  tab.click("Zoom in")
  tansy = Figure.in_seat(World.under_way(), 6)
  expect bands_in_portrait(tab, tansy, css("#portrait")).map(hue => hue == :blue)
    == [true, true, false, false]

  // Zooming doubles each place's distance from (0, -11).
  for stage, middle in anatomy.middles_of_bands(tansy) {
    in_garden = color_at(tab, (tansy.feet + middle * tansy.unit()) * 2 + vec2(0, 11))
    expect (hue_of(in_garden) == :blue) == (stage < 2)
  }
}

// Nutmeg is lean at first, and 52 seconds of pilaf take it to 31 seed too much.
test "a griffin that overeats is seen to grow a belly" {
  set_time_limit(20m)
  tab = open_garden()
  for _ in 0..5 { tab.click("Next griffin") }
  redraw(tab)
  lean = depth_of_belly(tab)

  tab.type("The kitchen's menu", "Nothing but pilaf")
  hurry_through(tab, 52s)
  expect tab.texts(css("#inspector dd"))
    == ["94 of 63", "31 too much", "86 of 153", "67 short", "All wings"]
  expect lean <= 5 and depth_of_belly(tab) >= 10
}

// How much red fur shows between the sitter's legs, in tenths of a unit.
fn depth_of_belly(tab: BrowserTab) -> Int {
  List.filled_by(30, k => portrait_hue(tab, vec2(-0.1, F32(k) * 0.1 - 2))).count(hue => hue == :red)
}

test "zooming in enlarges the pool, and dragging the ground moves it" {
  set_time_limit(5m)
  tab = open_garden()

  // These are places on the first screen. Zooming doubles their distance from (0, -11).
  (below_pool, beside_pool) = (vec2(12, 23), vec2(42, 23))
  expect hue_at(tab, below_pool) != :blue
  tab.click("Zoom in")
  redraw(tab)
  expect hue_at(tab, below_pool) == :blue and hue_at(tab, beside_pool) != :blue

  drag(tab, vec2(0, -50), vec2(30, -50))
  expect hue_at(tab, beside_pool) == :blue
}

test "the wheel and a pinch both zoom, and a pinch serves nothing" {
  set_time_limit(5m)
  tab = open_garden()
  tab.click("Pause")
  before = read_accounts(tab)
  expect tab.is_disabled("Zoom out")
  tab.scroll_by(garden(), 0.0, -200.0)
  expect not tab.is_disabled("Zoom out")
  tab.click("Show all")
  expect tab.is_disabled("Zoom out")

  tab.finger_down(garden(), 100.0, 100.0)
  tab.finger_down(garden(), 140.0, 100.0, finger: 2)
  tab.finger_move(garden(), 200.0, 100.0, finger: 2)
  tab.finger_up(finger: 2)
  tab.finger_up()
  expect not tab.is_disabled("Zoom out") and read_accounts(tab) == before
}

// Sorrel is 56 seconds old at first, and becomes a fledgling at 72.
test "pausing stops a griffin from growing, and hurrying makes it grow four times as fast" {
  set_time_limit(5m)
  tab = open_garden()
  tab.click("Pause")
  wait(20s)
  tab.click("Hurry")
  wait(3500ms)
  expect tab.is_visible("A cub needs 12 seed to 24 meat.")
  wait(1s)
  expect tab.is_visible("A fledgling needs 30 seed to 6 meat.")
}

// With no GPU, no time passes. Juniper is 55.8 seconds old, Garnet 16.8 and Quince 133.1.
test "the panel names a griffin's bands, and gives the seconds left in its stage" {
  tab = open_tab("/")
  tab.press("n")
  expect tab.texts(css("#bands > div")) == ["Bands: blue", "17 seconds left in this stage."]
  for _ in 0..5 { tab.press("n") }
  expect tab.texts(css("#bands > div")) == ["No bands yet.", "20 seconds left in this stage."]
  for _ in 0..8 { tab.press("n") }
  expect tab.texts(css("#bands > div"))
    == ["Bands: blue, blue, blue", "11 seconds left in this stage."]
}

// Saffron has had its last spurt at first, and leaves ten seconds later.
test "a full-grown griffin that has eaten its fill isn't said to await a spurt" {
  set_time_limit(5m)
  tab = open_garden()
  for _ in 0..10 { tab.click("Previous griffin") }
  wait(9s)
  expect watched_in(tab) == "Saffron"
  expect tab.texts(css("#inspector p"))[1] == "Full grown, and content."
}

test "the first flock to leave grants the Queen's first wish, to fireworks" {
  set_time_limit(20m)
  tab = open_garden()
  expect tab.is_visible("The Queen wants five noble griffins.") and tab.is_visible("0 granted")
  expect not has_red_over_the_dome(tab)

  // The five reach her 0.22 seconds apart.
  wait(16400ms)
  expect tab.value(css("#wishes progress")) == "3"

  wait(800ms)
  redraw(tab)
  expect tab.is_visible("The Queen is delighted. Now she wants five banded red, red, blue, blue.")
  expect tab.is_visible("1 granted")
  expect tab.is_visible("Only meat for two stages, and then both foods.")
  expect tab.is_visible("It can no longer suit the commission.")
  expect has_red_over_the_dome(tab)

  // New eggs lie in its nest.
  expect hue_at(tab, vec2(-36.1, -24.8)) == :pale
}

test "a fledgling that's left hungry dreams of seed, and wakes when it's served" {
  set_time_limit(5m)
  tab = open_garden()
  dream = World.under_way().griffins[5].flight.feet() + vec2(-2.2, -6.05)
  tab.type("The kitchen's menu", "Nothing at all")
  wait(11s)
  redraw(tab)
  expect hue_at(tab, dream) == :gold and hue_at(tab, dream - vec2(0.8, 0.9)) == :pale

  tab.click("Millet")
  tap(tab, vec2(20, -35))
  expect hue_at(tab, dream - vec2(0.8, 0.9)) != :pale
}

test "the accounts add up, and a full dish of stew adds 96 seed and 192 meat to them" {
  tab = open_tab("/")
  before = read_accounts(tab)
  for key in ["a", "a", "s"] { tab.press(key) }
  after = read_accounts(tab)
  stew = units(96, 192)
  expect after
    == Ledger { ..before, in_dishes: before.in_dishes.plus(stew), served: before.served.plus(stew) }

  tab.click("Clear")
  Ledger { in_dishes, in_griffins, flown, cleared, served } = read_accounts(tab)
  expect in_dishes == units(0, 0) and cleared == after.in_dishes
  expect in_griffins.plus(flown).plus(cleared) == served
}

test "keys pick a dish, change the watched griffin and open the help" {
  tab = open_tab("/")
  for key in ["d", "a", "a", "n"] { tab.press(key) }
  expect tab.texts(css(".tray [aria-pressed=true]")) == ["Stew"]
  expect tab.texts(css("#inspector h2")) == ["Juniper"]

  tab.press("?")
  expect tab.is_visible("Watch the next griffin")
  for topic in [
    "earns a band", "commissions", "Queen’s book", "bites are left", "strands", "Undo puts back",
  ] {
    expect tab.has_text(css("dialog"), topic)
  }

  tab.click("Back to the garden")
  expect not tab.is_visible("Watch the next griffin")
}

test "keys pause and hurry, and the arrows go round the griffins both ways" {
  tab = open_tab("/")
  tab.press("p")
  expect tab.attribute("Pause", "aria-pressed") == "true"
  tab.press("h")
  expect tab.attribute("Pause", "aria-pressed") == "false"
  expect tab.attribute("Hurry", "aria-pressed") == "true"

  for _ in 0..11 { tab.click("Previous griffin") }
  expect tab.texts(css("#inspector h2")) == ["Fig"]
  tab.click("Next griffin")
  expect tab.texts(css("#inspector h2")) == ["Saffron"]
}

test "after ordering a menu, N watches the next griffin and leaves the menu" {
  set_time_limit(5m)
  tab = open_garden()
  tab.type("The kitchen's menu", "Nothing but pie")
  tab.focus("The kitchen's menu")
  tab.press("n")
  expect tab.is_visible("The cook serves only pie.") and watched_in(tab) == "Juniper"
}

// There are fewer than 24 controls, so Tab goes round them all, and any that's added later.
test "the keys work whichever control has the focus, and none changes the menu" {
  set_time_limit(5m)
  tab = open_tab("/")
  var has_met_the_menu = false
  for _ in 0..24 {
    tab.press("tab")
    if tab.is_focused("The kitchen's menu") { has_met_the_menu = true }
    for (key, lit) in [("a", "Sausage"), ("d", "Venison"), ("h", "Hurry"), ("p", "Pause")] {
      tab.press(key)
      expect tab.attribute(lit, "aria-pressed") == "true"
    }

    before = watched_in(tab)
    tab.press("n")
    expect watched_in(tab) != before and tab.value("The kitchen's menu") == "whim"
  }

  expect has_met_the_menu
}

// The crosshair starts at (0, 20), and each arrow moves it by 2.
test "keys alone can serve a dish at a chosen place, cover it, drag it and watch a griffin" {
  set_time_limit(20m)
  tab = open_garden(is_paused: true)
  tab.press("tab")
  expect tab.is_focused(garden())

  press_keys(tab, [("right", 33), ("down", 8), ("enter", 1)])
  expect hue_at(tab, vec2(66, 35.6)) == :red
  (ring, wanted) = (tab.bounding_box(css(".crosshair")), pixel_of(tab, vec2(66, 36)))
  expect (ring.x + ring.width / 2.0 - wanted.0).abs() < 1.0
  expect (ring.y + ring.height / 2.0 - wanted.1).abs() < 1.0

  // On its way, the covered dish passes over the venison at (52.5, 11.7) and leaves it.
  press_keys(tab, [("enter", 1), ("shift+left", 7), ("shift+up", 12), ("shift+right", 6)])
  expect hue_at(tab, vec2(66, 35.6)) == :green and hue_at(tab, vec2(64, 11.6)) == :pale
  expect hue_at(tab, vec2(52.5, 11.3)) == :red

  press_keys(tab, [("left", 6), ("down", 6), ("enter", 1)])
  expect watched_in(tab) == "Topaz"
}

test "a covered dish that's dragged over a path by the pointer keeps to the grass" {
  set_time_limit(20m)
  tab = open_garden(is_paused: true)
  for _ in 0..2 { tap(tab, vec2(-20, 30)) }
  point_at(tab, vec2(-20, 30))
  tab.pointer_down()
  for x in -9..0 { point_at(tab, vec2(F32(x) * 2, 30)) }
  redraw(tab)
  expect_cover_on_the_way_at(tab, -10)

  for x in 0..=10 { point_at(tab, vec2(F32(x) * 2, 30)) }
  tab.pointer_up()
  redraw(tab)
  expect_cover_on_the_way_at(tab, 20)
}

test "a covered dish that's dragged over a path by the keys keeps to the grass" {
  set_time_limit(20m)
  tab = open_garden(is_paused: true)
  tab.focus(garden())
  press_keys(tab, [("left", 10), ("down", 5), ("enter", 2)])

  // Shift is pressed afresh for each step there, and held down all the way back.
  press_keys(tab, [("shift+right", 9)])
  expect_cover_on_the_way_at(tab, -10)

  press_keys(tab, [("shift+right", 11)])
  expect_cover_on_the_way_at(tab, 20)

  tab.key_down("shift")
  press_keys(tab, [("left", 20)])
  expect_cover_on_the_way_at(tab, -20)
}

// The way runs from (-20, 30) to (20, 30), and crosses a channel in the middle.
fn expect_cover_on_the_way_at(tab: BrowserTab, x: Int) {
  expect hue_at(tab, vec2(0.2, 30)) == :blue
  for along in [-20, -10, 10, 20] {
    expect hue_at(tab, vec2(F32(along), 29.6)) == (if along == x { :pale } else { :green })
  }
}

test "keys alone can look round a garden that's zoomed in" {
  set_time_limit(5m)
  tab = open_garden(is_paused: true)
  tab.click("Zoom in")
  tab.focus(garden())

  // At the left edge, the pool is where (83, 11) was on the first screen.
  press_keys(tab, [("left", 50)])
  expect hue_at(tab, vec2(76, 20)) == :blue and hue_at(tab, vec2(12, 23)) != :blue
}

fn press_keys(tab: BrowserTab, keys: [(Str, Int)]) {
  for (key, times) in keys {
    for _ in 0..times { tab.press(key) }
  }

  redraw(tab)
}

test "the tray shows what's in a bite" {
  tab = open_tab("/")
  tab.click("Pilaf")
  expect tab.attribute("Pilaf", "data-tip") == "4 seed and 2 meat in each bite"
  expect tab.count(css(".tray [aria-pressed=true] .seed")) == 4
  expect tab.count(css(".tray [aria-pressed=true] .meat")) == 2
}

test "the kitchen says what it's serving" {
  tab = open_tab("/")
  expect tab.is_visible("The cook serves millet and venison.")
  tab.type("The kitchen's menu", "Nothing but stew")
  expect tab.is_visible("The cook serves only stew.")
  tab.type("The kitchen's menu", "Nothing at all")
  expect tab.is_visible("The kitchen is shut. It's up to you.")
}

test "the page fits a phone, where a finger can serve a dish" {
  set_time_limit(5m)
  tab = open_garden()
  tab.resize(390, 800)
  redraw(tab)
  expect not tab.overflows_horizontally(css("html"))
  expect hue_of(tab.color_at(css("#garden"), 60.0, 245.0)) == :green

  tab.finger_down(css("#garden"), 60.0, 246.0)
  tab.finger_up()
  redraw(tab)
  expect hue_of(tab.color_at(css("#garden"), 60.0, 245.0)) == :red
}

test "the garden and the player's dish come back after the GPU is lost" {
  set_time_limit(5m)
  tab = open_garden()
  tab.click("Pause")
  tap(tab, vec2(66, 36))
  tab.lose_gpu(missing_for: 1s)
  wait(3s)
  redraw(tab)
  expect hue_at(tab, vec2(66, 35.6)) == :red and hue_at(tab, vec2(6, 6)) == :blue
}

test "someone who asks for less motion finds the garden paused" {
  set_time_limit(5m)
  tab = open_tab("/")
  expect tab.attribute("Pause", "aria-pressed") == "false"
  tab.set_reduced_motion(true)
  tab.reload()
  expect tab.attribute("Pause", "aria-pressed") == "true"
}

test "a browser with no GPU is told so" {
  expect open_tab("/").is_visible("This page needs a browser that has WebGPU.")
}
