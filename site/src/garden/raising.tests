// Helpers for the tests that feed the first flock by hand.
import shading { Vec2, vec2 }
import ../rules/food { Mixture }
import ./world { World }

// What's on offer in one stage of life.
pub type Fare = List<Mixture>

pub const nothing: Fare = []
pub const millet: Fare = [:millet]
pub const venison: Fare = [:venison]
pub const both: Fare = [:millet, :venison]

// Seat 0's nest is at (-39, -23.5), and its flock is the first to hatch.
pub fn world_with(dishes: [(Mixture, Vec2)]) -> World {
  var world = World(:closed)
  for (mixture, at) in dishes { world.serve(mixture, at) }
  world
}

// Keeps a dish of each mixture at the far end of the first lawn, and no other dish.
pub fn feed(edit world: World, fare: Fare, seconds: Int) {
  world.clear_dishes()
  for _ in 0..seconds * 4 {
    for place, mixture in fare {
      if world.banquet.dishes.any(dish => dish.mixture == mixture) { continue }
      world.serve(mixture, vec2(-62 + F32(place) * 8, -33))
    }

    world.run(0.25)
  }
}

// Feeds a flock that's just hatching until all five have set off. Returns what each had eaten as
// each stage ended, in the form "24/78, 60/150".
pub fn raise(edit world: World, fares: [Fare]) -> List<Text> {
  var eaten = List.filled(5, List<Text>())
  for fare in fares {
    feed(edit world, fare, 35)
    for seat in 0..5 {
      food = world.banquet.diets[seat].eaten
      eaten[seat].push("{food.seed}/{food.meat}")
    }

    world.run(1)
  }

  feed(edit world, nothing, 2)
  eaten.map(stages => stages.join(", "))
}

// Raises the first flock by hand, from its next hatching until all five have reached the palace.
pub fn raise_next_flock(edit world: World, fares: [Fare]) {
  world.change_menu(:closed)
  while world.griffins[0].lived >= 0 { world.run(0.25) }
  world.run(-world.griffins[0].lived)
  _ = raise(edit world, fares)
  world.run(6)
}
