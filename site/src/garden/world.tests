import shading { vec2 }
import ../rules/food { Food }

// Seat 0's nest is at (-39, -23.5), and its flock is the first to hatch.
fn world_with(dishes: [(Mixture, Vec2)]) -> World {
  var world = World()
  for (mixture, at) in dishes { world.serve(mixture, at) }
  world
}

test "a whole flock commutes between two dishes, and then goes home to rest" {
  var world = world_with([(:millet, vec2(-55, -30)), (:venison, vec2(-25, -15))])
  world.run(13)
  for seat in 0..flock_size {
    // The fourth bite is a tie, so it stays at the venison.
    expect world.griffins[seat].history.map(food => (food.seed, food.meat))
      == [(0, 0), (0, 6), (0, 12), (0, 18), (0, 24), (6, 24)]
    expect world.griffins[seat].doing == :resting
    expect (world.griffins[seat].flight.at - vec2(-39, -23.5)).length() < 14
  }

  expect world.banquet.dishes.map(dish => dish.bites) == [43, 28]
}

test "a hungry griffin searches, and gives up if the only dish is across the garden" {
  var world = world_with([(:venison, vec2(70, 40))])
  world.run(2)
  expect world.griffins[0].doing == :searching

  world.run(10)
  expect world.griffins[0].doing == :resting and world.banquet.diets[0].eaten == Food {}
}

test "searching finds a dish that can't be seen from the nest" {
  var world = world_with([(:venison, vec2(-39, 29))])
  world.run(13)
  expect world.banquet.diets[0].eaten == Food { meat: 24 }
}

test "a griffin grows up, flies away with what it ate, and leaves an egg" {
  var world = world_with([(:pie, vec2(-70, -40))])
  world.run(15)
  expect world.banquet.diets[0].age == 2

  world.run(155)
  expect world.griffins[0].doing == :leaving and world.banquet.diets[0].age == 12

  world.run(7)
  expect world.griffins[0].doing == :in_egg
  expect world.banquet.flown == Food { seed: 144, meat: 144 }
}
