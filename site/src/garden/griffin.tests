import ../rules/diet { Build }
import ../rules/food { Mixture }
import ./court { Court }
import ./kitchen { Menu }
import ./presenting { present_arrivals }
import ./raising { Fare, both, feed, millet, nothing, raise, venison, world_with }
import ./world { World }

// ## Finding food

test "a whole flock commutes between two dishes, and then goes home to rest" {
  var world = world_with([(:millet, vec2(-55, -30)), (:venison, vec2(-25, -15))])
  world.run(11.5)
  for seat in 0..flock_size {
    // The fourth bite is a tie, so it stays at the venison.
    expect world.griffins[seat].history.map(food => (food.seed, food.meat))
      == [(0, 0), (0, 6), (0, 12), (0, 18), (0, 24), (6, 24)]
    expect world.griffins[seat].doing == :resting
    expect (world.griffins[seat].flight.at - vec2(-39, -23.5)).length() < 14
  }

  expect world.banquet.dishes.map(dish => dish.bites) == [43, 28]
}

test "a hungry griffin searches, and gives up if the only dish is across the garden" {
  var world = world_with([(:venison, vec2(70, 40))])
  world.run(2)
  expect world.griffins[0].doing == :searching

  world.run(9)
  expect world.griffins[0].doing == :resting and world.banquet.diets[0].eaten == Food {}
}

test "searching finds a dish that can't be seen from the nest" {
  var world = world_with([(:venison, vec2(-39, 29))])
  world.run(11.5)
  expect world.banquet.diets[0].eaten == Food { meat: 24 }
}

test "a dish that's dragged out of sight is no longer fetched" {
  var world = world_with([(:venison, vec2(-5, -30))])
  world.run(0.5)
  expect world.griffins[0].doing is :fetching(_)

  world.move_dish(world.banquet.dishes[0].id, vec2(70, 40))
  world.run(0.1)
  expect world.griffins[0].doing == :searching
}

type Scattered = List<(Mixture, i8, i8)> where it.size <= 6

// The most seconds, in all, that any griffin spends flying to one dish while its needs and the
// dishes stay the same.
fn longest_errand(dishes: Scattered) -> F32 {
  var world = world_with(dishes.map(((mixture, x, y)) => (mixture, vec2(F32(x), F32(y)))))
  var ticks = Map<(Seat, Diet, Int, Int), Int>()
  for _ in 0..600 {
    world.run(0.25)
    for griffin in world.griffins {
      :fetching(dish) = griffin.doing else continue
      errand = (griffin.seat, world.banquet.diets[griffin.seat], dish.id, world.banquet.dishes.size)
      ticks.get_or_insert(errand, 0) += 1
    }
  }

  F32(ticks.values().max() else 0) * 0.25
}

// A griffin that dithered between dishes, or landed out of reach, would starve and keep every
// claim.
test "wherever dishes stand, no griffin takes over three seconds to reach one" (dishes: Scattered) {
  set_time_limit(2m)
  expect longest_errand(dishes) <= 3
}

test "a griffin that keeps sighting a better dish still loses no time on the way to each" {
  dishes: Scattered = [
    (:seed_cake, 6, 25), (:sausage, 23, -37), (:millet, 17, 29), (:stew, 46, -2),
    (:sausage, -39, 0),
  ]
  expect 2 <= longest_errand(dishes) <= 3
}

// ## Growing up

test "a griffin grows up, flies away with what it ate, and leaves an egg" {
  var world = world_with([(:pie, vec2(-70, -40))])
  world.run(15)
  expect world.banquet.diets[0].age == 2

  world.run(131)
  expect world.griffins[0].doing == :leaving and world.banquet.diets[0].age == 12

  world.run(7)
  expect world.griffins[0].doing == :in_egg
  expect world.banquet.flown == Food { seed: 144, meat: 144 }
}

test "a griffin that's never fed still has a spurt every twelve seconds, and pleases nobody" {
  var world = World(:closed)
  for age in 1..=12 {
    for seconds in [0.5, 11.0] {
      world.run(F32(seconds))
      expect world.banquet.diets[0] == Diet { age }
    }

    world.run(0.5)
  }

  world.run(8)
  var court = Court()
  present_arrivals(edit world, edit court)
  expect world.griffins[0].generation == 1 and court.granted == 0 and court.pleasing == 0
  expect court.book.size == 5
  for entry in court.book {
    expect entry.adult.bands == [:grey, :grey, :grey, :grey] and entry.counted_toward is none
    expect entry.adult.diet().build() == :stunted
  }
}

test "over an hour, no two griffins share a name, and each one's chart has its own bites" {
  set_time_limit(2m)
  var world = World(:whim)
  for _ in 0..360 {
    world.run(10)
    expect Set.of(world.griffins.map(griffin => griffin.name())).size == seat_count
    for seat, griffin in world.griffins {
      expect griffin.history.last() == world.banquet.diets[seat].eaten
      for bites, eaten in griffin.history { expect eaten.seed + eaten.meat == bites * 6 }
    }
  }

  expect world.griffins[0].generation == 23
}

fn flock_raised_on(menu: Menu) -> List<Diet> {
  var world = World(menu)
  world.run(144)
  world.banquet.diets[..flock_size]
}

test "a flock that can mix two pure foods ends within half a bite of its target" {
  for diet in flock_raised_on(:pure) {
    expect 213 <= diet.eaten.seed <= 219 and 213 <= diet.eaten.meat <= 219
  }
}

test "a poor menu makes a flock overeat one ingredient, and still go short of the other" {
  for diet in flock_raised_on(:pilaf) { expect diet.eaten == Food { seed: 260, meat: 130 } }
  for diet in flock_raised_on(:stew) { expect diet.eaten == Food { seed: 130, meat: 260 } }
}

// ## Bands

// Each of a flock's five has to come out the same.
fn life_on(fares: [Fare]) -> (Text, List<Band>, Build) {
  var world = World(:closed)
  eaten = raise(edit world, fares)
  lives = List.filled_by(
    5,
    seat => (eaten[seat], world.griffins[seat].bands, world.banquet.diets[seat].build()),
  )
  expect lives.all(life => life == lives[0])
  lives[0]
}

test "one menu for life leaves its mark in the bands" {
  expect life_on([both; 4])
    == ("24/78, 60/150, 150/168, 216/216", [:blue, :blue, :blue, :blue], :noble)
  expect life_on([[:pie], [:pie], [:pie], [:pie]])
    == ("54/54, 108/108, 162/162, 216/216", [:gold, :gold, :blue, :blue], :noble)
  expect life_on([[:stew], [:stew], [:stew], [:stew]])
    == ("38/76, 74/148, 98/196, 130/260", [:blue, :blue, :red, :red], :haunched)
  expect life_on([nothing; 4]) == ("0/0, 0/0, 0/0, 0/0", [:grey, :grey, :grey, :grey], :stunted)
}

test "a menu that changes with each stage gives each its own band" {
  expect life_on([venison, venison, both, both])
    == ("0/78, 0/150, 150/168, 216/216", [:red, :red, :blue, :blue], :noble)
  expect life_on([venison, millet, venison, millet])
    == ("0/78, 60/78, 60/168, 216/168", [:red, :gold, :red, :gold], :winged)
  expect life_on([millet, venison, millet, venison])
    == ("24/0, 24/150, 150/150, 150/216", [:gold, :red, :gold, :red], :haunched)
  expect life_on([venison, both, millet, both])
    == ("0/78, 60/150, 150/150, 216/216", [:red, :blue, :gold, :blue], :noble)
}

test "a hatchling's red band stays red, however well it eats afterwards" {
  var world = World(:closed)
  feed(edit world, venison, 35)
  expect world.banquet.diets[0].eaten == Food { meat: 78 } and world.griffins[0].bands == []

  feed(edit world, venison, 2)
  expect world.griffins[0].bands == [:red]

  feed(edit world, both, 108)
  expect world.griffins[0].doing == :leaving
    and world.griffins[0].bands == [:red, :blue, :blue, :blue]
  expect world.banquet.diets[0].eaten == Food { seed: 216, meat: 216 }
}

test "each band comes as its stage ends, and the last as the griffin sets off" {
  var world = World(:closed)
  for earned in 0..4 {
    world.run(F32(earned + 1) * 36 - 0.1 - world.griffins[0].lived)
    expect world.griffins[0].bands.size == earned and world.griffins[0].doing != :leaving
    world.run(0.2)
    expect world.griffins[0].bands.size == earned + 1
  }
}

test "a visitor finds the oldest flock with three blue bands" {
  expect World.under_way().griffins[..5].all(oldest => oldest.bands == [:blue, :blue, :blue])
}

test "the seconds left in each stage count down from 36 to 1, and end as its band comes" {
  var world = World(:closed)
  expect world.griffins[5].seconds_left_in_stage() is none
  world.run(0.5)
  for second in 0..144 {
    expect world.griffins[0].seconds_left_in_stage() == 36 - second % 36
    expect world.griffins[0].bands.size == second / 36
    world.run(1)
  }

  expect world.griffins[0].seconds_left_in_stage() is none
}
