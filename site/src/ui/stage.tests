// The picture, as a software GPU draws it.
import shading { direction }
import test_tabs { BrowserTab, becomes_true, css, open_tab, wait }
import ../art/anatomy
import ../art/figure { Body }
import ../garden/layout
import ../garden/ribbons { Stitch }
import ../garden/world { World }
import ../looking {
  Hue, bands_in_portrait, color_at, hue_at, hue_of, hurry_through, open_garden, portrait_hue,
  redraw, tap,
}

with test_tabs

// ## The scenery

test "the garden has lawns, paths and a pool" {
  set_time_limit(5m)
  tab = open_garden()
  expect hue_at(tab, vec2(-62, -12)) == :green
  expect hue_at(tab, vec2(40, 46)) == :gray
  expect hue_at(tab, vec2(6, 6)) == :blue
}

test "the palace has a blue dome, pale walls and a sky behind it" {
  set_time_limit(5m)
  tab = open_garden()
  expect hue_at(tab, vec2(-2, -67)) == :blue and color_at(tab, vec2(-2, -67)).r < 80
  expect hue_at(tab, vec2(42.5, -53)) == :pale
  expect hue_at(tab, vec2(22, -73)) is :blue
}

test "nests, trees and the fountain stand in their places" {
  set_time_limit(5m)
  tab = open_garden()
  nest = color_at(tab, vec2(-44, -23.5))
  expect nest.r > nest.g > nest.b
  expect hue_at(tab, vec2(-52.5, -52)) == :green
  expect hue_at(tab, vec2(0, -0.5)) == :pale
}

test "at night the lawns are dark, and the lanterns and the palace are lit" {
  set_time_limit(20m)
  tab = open_garden()
  (lawn, by_lantern, door) = (vec2(-30, -40), vec2(76.5, 39.5), vec2(0, -53))
  (lawn_by_day, lantern_by_day) = (color_at(tab, lawn), color_at(tab, by_lantern))
  expect hue_at(tab, door) != :gold

  hurry_through(tab, 100s)
  expect color_at(tab, lawn).g < lawn_by_day.g * 2 / 3
  expect color_at(tab, by_lantern).r > lantern_by_day.r
  expect hue_at(tab, door) == :gold
}

// ## Dishes and ribbons

test "each dish that no griffin is near shows its mixture's color" {
  set_time_limit(5m)
  (tab, world) = (open_garden(), World.under_way())
  var hues = Set<Hue>()
  for dish in world.banquet.dishes {
    at = layout.from_spot(dish.at)
    if world.griffins.any(griffin => (griffin.flight.feet() - at).length() < 9) { continue }
    expect hue_at(tab, at - vec2(0, 0.4)) == (if dish.mixture == :millet { :gold } else { :red })
    hues.add(hue_at(tab, at - vec2(0, 0.4)))
  }

  expect hues.size == 2
}

test "each fresh ribbon that nothing covers is gold for seed, or red for meat" {
  set_time_limit(5m)
  (tab, world) = (open_garden(), World.under_way())
  var hues = Set<Hue>()
  for stitch in world.ribbons.stitches {
    if stitch.sewn_at < -9.0 or not is_in_the_open(stitch, world) { continue }
    expect hue_at(tab, stitch.to.at) == (if stitch.seed_share == 1 { :gold } else { :red })
    hues.add(hue_at(tab, stitch.to.at))
  }

  expect hues.size == 2
}

fn is_in_the_open(stitch: Stitch, world: World) -> Bool {
  at = stitch.to.at

  // The watched griffin's ring of sight is drawn over the ribbons, and has flown on a little.
  from_ring = ((at - world.griffins[10].flight.at).length() - 46).abs()
  stitch.to.across.length() > 0.9
    and from_ring > 6
    and world.griffins.all(griffin => (griffin.flight.feet() - at).length() > 12)
    and world.banquet.dishes.all(dish => (layout.from_spot(dish.at) - at).length() > 5)
    and world.ribbons.stitches.all(
      other => other.seed_share == stitch.seed_share
        or other.sewn_at < stitch.sewn_at
        or (other.to.at - at).length() > 2
    )
}

test "the ribbon to seed cake has five times as much gold as red, and to stew half as much" {
  set_time_limit(20m)
  (dish, percent) = each(("Seed cake", 83), ("Stew", 33))
  expect (gold_in_ribbons_to(dish) - percent).abs() <= 5
}

// Lures Nutmeg's flock over the left-hand path, and gives the percentage of the ribbons' width
// there that's gold. The rest is red.
fn gold_in_ribbons_to(dish: Str) -> Int {
  tab = open_garden()
  tab.type("The kitchen's menu", "Nothing at all")
  tab.click(dish)
  tap(tab, vec2(-16, -26))
  wait(4s)
  tab.click("Pause")
  tab.click("Zoom in")
  redraw(tab)

  // Zooming doubles each place's distance from (0, -11).
  hues = List.filled_by(480, k => hue_at(tab, vec2(F32(k % 240) * 0.23 - 81, F32(k / 240) * 2 + 3)))
  (gold, red) = (hues.count(hue => hue == :gold), hues.count(hue => hue == :red))
  expect gold + red > 30
  tab.close()
  gold * 100 / (gold + red)
}

// ## Griffins

test "a sleeping griffin has red haunches behind, gold wings above and a pale head in front" {
  set_time_limit(5m)
  (tab, world) = (open_garden(), World.under_way())
  sleeper = world.griffins.first_where(griffin => griffin.drowsiness == 1) else panic("none sleeps")
  (feet, ahead) = (sleeper.flight.feet(), sleeper.flight.facing)
  unit = Body.of(world.banquet.diets[sleeper.seat]).frame * 1.1
  expect hue_at(tab, feet + vec2(-2.2 * ahead, -1.2) * unit) == :red
  expect hue_at(tab, feet + vec2(-0.4 * ahead, -3.2) * unit) == :gold
  expect hue_at(tab, feet + vec2(2.1 * ahead, -2.1) * unit) == :pale
}

test "the ring of sight is drawn round the watched griffin, 46 units out" {
  set_time_limit(5m)
  tab = open_garden(is_paused: true)
  eye = World.under_way().griffins[10].flight.at
  arc = List.filled_by(30, k => eye + direction(0.2 + F32(k) * 0.004) * 46)
  with_ring = arc.map(at => color_at(tab, at).r)

  tab.click("Next griffin")
  redraw(tab)
  dots = List.filled_by(30, k => with_ring[k] - color_at(tab, arc[k]).r).count(paler => paler > 40)
  expect 5 <= dots <= 20
}

test "a griffin raised on pilaf has far more wing, and one raised on stew far more haunch" {
  set_time_limit(20m)
  (on_pilaf, on_stew) = (hindquarters_after("pilaf"), hindquarters_after("stew"))
  expect on_pilaf.count(hue => hue == :gold) > on_stew.count(hue => hue == :gold) * 2
  expect on_stew.count(hue => hue == :red) * 2 > on_pilaf.count(hue => hue == :red) * 3
}

// Raises the youngest griffin on one dish, and samples its portrait behind the shoulder.
fn hindquarters_after(dish: Str) -> List<Hue> {
  tab = open_garden()
  for _ in 0..5 { tab.click("Next griffin") }
  tab.type("The kitchen's menu", "Nothing but {dish}")
  tab.click("Hurry")
  tab.set_frame_rate(4)
  wait(28s)
  tab.set_frame_rate(10)
  expect becomes_true(3s, () => tab.is_visible("Eating {dish}."))

  // It's nearly at the end of its last meal.
  wait(500ms)
  expect tab.is_visible("Eating {dish}.")
  tab.click("Pause")
  redraw(tab)
  hues = List.filled_by(240, k => portrait_hue(tab, (vec2(F32(k % 12), F32(k / 12)) + 0.5) / -2))
  tab.close()
  hues
}

// Tansy is asleep with two blue bands, so its tail lies level.
test "a griffin's bands show in its portrait, and in the garden when it's zoomed in" {
  set_time_limit(5m)
  tab = open_garden(is_paused: true)
  for _ in 0..4 { tab.click("Previous griffin") }
  tab.click("Zoom in")
  tansy = Figure.in_seat(World.under_way(), 6)
  expect bands_in_portrait(tab, tansy, css("#portrait")).map(hue => hue == :blue)
    == [true, true, false, false]

  // Zooming doubles each place's distance from (0, -11).
  for stage, middle in anatomy.middles_of_bands(tansy) {
    in_garden = color_at(tab, (tansy.feet + middle * tansy.unit()) * 2 + vec2(0, 11))
    expect (hue_of(in_garden) == :blue) == (stage < 2)
  }
}

// Nutmeg is lean at first, and 52 seconds of pilaf take it to 31 seed too much.
test "a griffin that overeats is seen to grow a belly" {
  set_time_limit(20m)
  tab = open_garden()
  for _ in 0..5 { tab.click("Next griffin") }
  redraw(tab)
  lean = depth_of_belly(tab)

  tab.type("The kitchen's menu", "Nothing but pilaf")
  hurry_through(tab, 52s)
  expect tab.texts(css("#inspector dd"))
    == ["94 of 63", "31 too much", "86 of 153", "67 short", "All wings"]
  expect lean <= 5 and depth_of_belly(tab) >= 10
}

// How much red fur shows between the sitter's legs, in tenths of a unit.
fn depth_of_belly(tab: BrowserTab) -> Int {
  List.filled_by(30, k => portrait_hue(tab, vec2(-0.1, F32(k) * 0.1 - 2))).count(hue => hue == :red)
}

test "a fledgling that's left hungry dreams of seed, and wakes when it's served" {
  set_time_limit(5m)
  tab = open_garden()
  dream = World.under_way().griffins[5].flight.feet() + vec2(-2.2, -6.05)
  tab.type("The kitchen's menu", "Nothing at all")
  wait(11s)
  redraw(tab)
  expect hue_at(tab, dream) == :gold and hue_at(tab, dream - vec2(0.8, 0.9)) == :pale

  tab.click("Millet")
  tap(tab, vec2(20, -35))
  expect hue_at(tab, dream - vec2(0.8, 0.9)) != :pale
}

// ## Without a GPU

test "the garden and the player's dish come back after the GPU is lost" {
  set_time_limit(5m)
  tab = open_garden()
  tab.click("Pause")
  tap(tab, vec2(66, 36))
  tab.lose_gpu(missing_for: 1s)
  wait(3s)
  redraw(tab)
  expect hue_at(tab, vec2(66, 35.6)) == :red and hue_at(tab, vec2(6, 6)) == :blue
}

test "a browser with no GPU is told so" {
  expect open_tab("/").is_visible("This page needs a browser that has WebGPU.")
}
