import shading { vec2 }
import ../art/bowls { Bowl }
import ../art/light { Light }
import ../art/scene
import ../garden/kitchen { Menu }
import ../garden/layout
import ../rules/dish { Dish }

// A grid of places all over a square.
fn places_round(middle: Vec2, half_width: F32) -> List<Vec2> {
  List.filled_by(400, k => middle + vec2(F32(k % 20) - 9.5, F32(k / 20) - 9.5) * (half_width / 10))
}

// The last figure that the scene paints solidly at a place.
fn figure_seen(world: World, at: Vec2) -> Figure? {
  scene.figures_in(world).last_where(painted => anatomy.color_at(painted, at, white, 0.001).a > 0.9)
}

test "a touch on any part of a griffin that shows is aimed at that griffin" (
  menu: Menu,
  seconds: u8,
  seat: Seat,
) {
  set_time_limit(2m)
  var world = World(menu)
  world.run(F32(seconds))
  for at in places_round(world.griffins[seat].flight.feet() - vec2(0, 4), 8) {
    seen = figure_seen(world, at) else continue
    expect target_at(world, at) is :griffin(touched) and Figure.in_seat(world, touched) == seen
  }
}

fn dish_seen(world: World, at: Vec2) -> Dish? {
  noon = Light.at(0.0)
  world.banquet.dishes.last_where(dish => Bowl.of(dish, 9).color_at(at, noon, 0.001).a > 0.9)
}

// Dishes that are at most a bowl's width apart, and often in the very same place.
type Step = Int where -3 <= it <= 3
data Piled { across: Step, down: Step, is_covered: Bool }
type Pile = List<Piled> where 1 <= it.size <= 5

test "a touch on any part of a dish that shows is aimed at that dish" (pile: Pile) {
  var world = World(:closed)
  middle = vec2(60, 35)
  for id, piled in pile {
    world.serve(:pie, middle + vec2(F32(piled.across), F32(piled.down)))
    if piled.is_covered { world.toggle_cover(id) }
  }

  for at in places_round(middle, 8) {
    seen = dish_seen(world, at) else continue
    expect target_at(world, at) == :dish(seen.id)
  }
}

test "a touch that's well clear of every griffin and dish is aimed at the ground" (
  menu: Menu,
  seconds: u8,
) {
  set_time_limit(2m)
  var world = World(menu)
  world.run(F32(seconds))
  for at in places_round(vec2(0, -11), 83) {
    if world.griffins.any(griffin => (griffin.flight.feet() - at).length() < 12) { continue }
    if world.banquet.dishes.any(dish => (layout.from_spot(dish.at) - at).length() < 5) { continue }
    expect target_at(world, at) == :ground
  }
}
