import ../art/bowls { Bowl }
import ../art/light { Light }
import ../art/scene
import ../garden/kitchen { Menu }
import ../garden/raising { world_with }
import ../rules/dish { Dish }
import ../rules/food { Mixture }
import ../rules/growth { Stage }

// A grid of places all over a square.
fn places_round(middle: Vec2, half_width: F32) -> List<Vec2> {
  List.filled_by(400, k => middle + vec2(F32(k % 20) - 9.5, F32(k / 20) - 9.5) * (half_width / 10))
}

// The last figure that the scene paints solidly at a place.
fn figure_seen(world: World, at: Vec2) -> Figure? {
  scene.figures_in(world).last_where(painted => anatomy.color_at(painted, at, white, 0.001).a > 0.9)
}

test "a touch on any part of a griffin that shows is aimed at that griffin" (
  menu: Menu,
  seconds: u8,
  seat: Seat,
) {
  set_time_limit(2m)
  var world = World(menu)
  world.run(F32(seconds))
  for at in places_round(world.griffins[seat].flight.feet() - vec2(0, 4), 8) {
    seen = figure_seen(world, at) else continue
    expect target_at(world, at) is :griffin(touched) and Figure.in_seat(world, touched) == seen
  }
}

fn dish_seen(world: World, at: Vec2) -> Dish? {
  noon = Light.at(0.0)
  world.banquet.dishes.last_where(dish => Bowl.of(dish, 9).color_at(at, noon, 0.001).a > 0.9)
}

// Dishes that are at most a bowl's width apart, and often in the very same place.
type Step = Int where -3 <= it <= 3
data Piled { across: Step, down: Step, is_covered: Bool }
type Pile = List<Piled> where 1 <= it.size <= 5

test "a touch on any part of a dish that shows is aimed at that dish" (pile: Pile) {
  var world = World(:closed)
  middle = vec2(60, 35)
  for id, piled in pile {
    world.serve(:pie, middle + vec2(F32(piled.across), F32(piled.down)))
    if piled.is_covered { world.toggle_cover(id) }
  }

  for at in places_round(middle, 8) {
    seen = dish_seen(world, at) else continue
    expect target_at(world, at) == :dish(seen.id)
  }
}

test "a near miss picks the nearer of two dishes, and a wide one picks neither" {
  world = world_with([(:millet, vec2(30, 35)), (:venison, vec2(33, 35))])
  ids = world.banquet.dishes.map(dish => dish.id)
  expect dish_near(world, vec2(31, 35)) == ids[0] and dish_near(world, vec2(32, 35)) == ids[1]
  expect dish_near(world, vec2(38, 35)) is none
}

test "a near miss of two dishes in one place picks the one on top" {
  world = world_with([(:millet, vec2(30, 35)), (:venison, vec2(30, 35))])
  expect dish_near(world, vec2(30, 32)) == world.banquet.dishes[1].id
}

test "a touch that's well clear of every griffin and dish is aimed at the ground" (
  menu: Menu,
  seconds: u8,
) {
  set_time_limit(2m)
  var world = World(menu)
  world.run(F32(seconds))
  for at in places_round(vec2(0, -11), 83) {
    if world.griffins.any(griffin => (griffin.flight.feet() - at).length() < 12) { continue }
    if world.banquet.dishes.any(dish => (layout.from_spot(dish.at) - at).length() < 5) { continue }
    expect target_at(world, at) == :ground
  }
}

// The percentage of a dish's food that no griffin, nor the haze round one, is painted over.
fn food_in_view(world: World, dish: Dish) -> Int {
  (figures, noon) = (scene.figures_in(world), Light.at(0.0))
  food = places_round(layout.from_spot(dish.at), 3).filter(at => {
    color = Bowl.of(dish, 9).color_at(at, noon, 0.001)
    color.r > 0.2 and color.b < color.r * 0.2
  })

  clear =
    food.count(at => figures.all(painted => anatomy.color_at(painted, at, white, 0.001).a < 0.5))
  clear * 100 / food.size
}

// How many griffins are eating from a dish, or none if another is passing by or sleeping there.
fn diners_at(world: World, dish: Dish) -> Int? {
  near = world.griffins.filter(
    griffin => (griffin.flight.feet() - layout.from_spot(dish.at)).length() < 14
  )
  if near.all(griffin => griffin.doing is :eating(_)) { near.size } else { none }
}

test "whatever a flock's age and build, the food that it's eating shows and can be tapped" {
  set_time_limit(5m)
  (flock, mixture) = (each(0..4), each(Mixture.millet, :pilaf, :pie, :stew, :venison))
  var world = World(:closed), stages = Set<Stage>()
  world.run(F32(flock) * 39)
  for _ in 0..720 {
    if world.banquet.dishes.is_empty() { world.serve(mixture, layout.lawn_center(flock) * 1.55) }
    world.run(0.2)
    dish = world.banquet.dishes.first() else continue
    diners = diners_at(world, dish) else continue
    if diners == 0 { continue }
    if diners == 5 {
      stages.add(growth.stage_at(world.banquet.diets[flock * 5].age))
    }

    expect food_in_view(world, dish) >= 75
    expect target_at(world, layout.from_spot(dish.at)) == :dish(dish.id)
  }

  // The young may want so few bites of a pure food that all five never meet at it.
  expect stages.has(:yearling) and (stages.size == 4 or mixture is :millet | :venison)
}
