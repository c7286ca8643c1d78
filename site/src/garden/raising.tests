// Helpers for the tests that raise the first flock by hand.
import shading { vec2 }
import ../rules/food { Mixture }
import ./world { World }

// What's on offer in one stage of life.
pub type Fare = List<Mixture>

pub const nothing: Fare = []
pub const millet: Fare = [:millet]
pub const venison: Fare = [:venison]
pub const both: Fare = [:millet, :venison]

// Keeps a dish of each mixture at the far end of the first lawn, and no other dish.
pub fn feed(edit world: World, fare: Fare, seconds: Int) {
  world.clear_dishes()
  for _ in 0..seconds * 4 {
    for place, mixture in fare {
      if world.banquet.dishes.any(dish => dish.mixture == mixture) { continue }
      world.serve(mixture, vec2(-62 + F32(place) * 8, -33))
    }

    world.run(0.25)
  }
}

// Feeds a flock that's just hatching until all five have set off. Returns what each had eaten as
// each stage ended, in the form "24/78, 60/150".
pub fn raise(edit world: World, fares: [Fare]) -> List<Text> {
  var eaten = List.filled(5, List<Text>())
  for fare in fares {
    feed(edit world, fare, 35)
    for seat in 0..5 {
      food = world.banquet.diets[seat].eaten
      eaten[seat].push("{food.seed}/{food.meat}")
    }

    world.run(1)
  }

  feed(edit world, nothing, 2)
  eaten.map(stages => stages.join(", "))
}
