import ../rules/diet { Build }
import ./raising { Fare, both, feed, millet, nothing, raise, venison }
import ./world { World }

// Each of a flock's five has to come out the same.
fn life_on(fares: [Fare]) -> (Text, List<Band>, Build) {
  var world = World(:closed)
  eaten = raise(edit world, fares)
  lives = List.filled_by(
    5,
    seat => (eaten[seat], world.griffins[seat].bands, world.banquet.diets[seat].build()),
  )
  expect lives.all(life => life == lives[0])
  lives[0]
}

test "one menu for life leaves its mark in the bands" {
  expect life_on([both; 4])
    == ("24/78, 60/150, 150/168, 216/216", [:blue, :blue, :blue, :blue], :noble)
  expect life_on([[:pie], [:pie], [:pie], [:pie]])
    == ("54/54, 108/108, 162/162, 216/216", [:gold, :gold, :blue, :blue], :noble)
  expect life_on([[:stew], [:stew], [:stew], [:stew]])
    == ("38/76, 74/148, 98/196, 130/260", [:blue, :blue, :red, :red], :haunched)
  expect life_on([nothing; 4]) == ("0/0, 0/0, 0/0, 0/0", [:grey, :grey, :grey, :grey], :stunted)
}

test "a menu that changes with each stage gives each its own band" {
  expect life_on([venison, venison, both, both])
    == ("0/78, 0/150, 150/168, 216/216", [:red, :red, :blue, :blue], :noble)
  expect life_on([venison, millet, venison, millet])
    == ("0/78, 60/78, 60/168, 216/168", [:red, :gold, :red, :gold], :winged)
  expect life_on([millet, venison, millet, venison])
    == ("24/0, 24/150, 150/150, 150/216", [:gold, :red, :gold, :red], :haunched)
  expect life_on([venison, both, millet, both])
    == ("0/78, 60/150, 150/150, 216/216", [:red, :blue, :gold, :blue], :noble)
}

test "a hatchling's red band stays red, however well it eats afterwards" {
  var world = World(:closed)
  feed(edit world, venison, 35)
  expect world.banquet.diets[0].eaten == Food { meat: 78 } and world.griffins[0].bands == []

  feed(edit world, venison, 2)
  expect world.griffins[0].bands == [:red]

  feed(edit world, both, 108)
  expect world.griffins[0].doing == :leaving
    and world.griffins[0].bands == [:red, :blue, :blue, :blue]
  expect world.banquet.diets[0].eaten == Food { seed: 216, meat: 216 }
}

test "each band comes as its stage ends, and the last as the griffin sets off" {
  var world = World(:closed)
  for earned in 0..4 {
    world.run(F32(earned + 1) * 36 - 0.1 - world.griffins[0].lived)
    expect world.griffins[0].bands.size == earned and world.griffins[0].doing != :leaving
    world.run(0.2)
    expect world.griffins[0].bands.size == earned + 1
  }
}

test "a visitor finds the oldest flock with three blue bands" {
  expect World.under_way().griffins[..5].all(oldest => oldest.bands == [:blue, :blue, :blue])
}

test "the seconds left in each stage count down from 36 to 1, and end as its band comes" {
  var world = World(:closed)
  expect world.griffins[5].seconds_left_in_stage() is none
  world.run(0.5)
  for second in 0..144 {
    expect world.griffins[0].seconds_left_in_stage() == 36 - second % 36
    expect world.griffins[0].bands.size == second / 36
    world.run(1)
  }

  expect world.griffins[0].seconds_left_in_stage() is none
}
