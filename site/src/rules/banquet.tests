const here = Spot { x: 0, y: 0 }

fn with_griffin_aged(age: Int) -> Banquet {
  var banquet = Banquet()
  for _ in 0..age { banquet.grow(0) }
  banquet
}

test "a griffin won't bite the dish at its feet while it can see a better one" {
  var banquet = with_griffin_aged(1)
  _ = banquet.serve(:pie, here)
  venison = banquet.serve(:venison, Spot { x: 300, y: 0 })
  expect banquet.bite(0, here) is none

  banquet.toggle_cover(venison)
  expect banquet.bite(0, here) == :pie

  banquet.toggle_cover(venison)
  banquet.move(venison, Spot { x: 101, y: 0 })
  expect banquet.bite(0, here) is none

  banquet.move(venison, Spot { x: 100, y: 0 })
  expect banquet.bite(0, here) == :venison
}

test "a bite comes out of the chosen dish, and not another like it" {
  var banquet = with_griffin_aged(1)
  for x in [60, 20, 40] { _ = banquet.serve(:stew, Spot { x, y: 0 }) }
  expect banquet.bite(0, here) == :stew
  expect banquet.dishes.map(served => served.bites) == [48, 47, 48]
}

test "of two dishes that tie in every way, it bites the one that it chose" {
  var banquet = with_griffin_aged(1)
  for x in [20, -20] { _ = banquet.serve(:stew, Spot { x, y: 0 }) }
  chosen = banquet.choice(0, here) else panic("it chose nothing")
  expect banquet.bite(0, here) == :stew
  expect banquet.dish(chosen.id)?.bites == 47
}

test "of several griffins that want the last bite, only one gets it" {
  var banquet = Banquet(), bites = 0
  for seat in 0..seat_count { banquet.grow(seat) }
  _ = banquet.serve(:sausage, here)
  for _ in 0..3 {
    for seat in 0..seat_count {
      if banquet.bite(seat, here) is not none { bites += 1 }
    }
  }

  expect bites == 48 and banquet.dishes.is_empty()
}

test "what's cleared and what flies away stay in the accounts" {
  var banquet = with_griffin_aged(1)
  stew = banquet.serve(:stew, here)
  _ = banquet.bite(0, here)
  banquet.take_away(stew)
  banquet.release(0)
  expect banquet.served == Food { seed: 96, meat: 192 }
  expect banquet.cleared == Food { seed: 94, meat: 188 }
  expect banquet.flown == Food { seed: 2, meat: 4 }
}

test "one dish too many clears the oldest" {
  var banquet = Banquet()
  oldest = banquet.serve(:millet, here)
  for _ in 0..max_dishes { _ = banquet.serve(:pie, here) }
  expect banquet.dish(oldest) is none
  expect banquet.cleared == Food { seed: 288, meat: 0 }
}

test "a covered dish stays hidden when it's moved" {
  var banquet = with_griffin_aged(1)
  venison = banquet.serve(:venison, Spot { x: 300, y: 0 })
  banquet.toggle_cover(venison)
  banquet.move(venison, here)
  expect banquet.bite(0, here) is none

  banquet.toggle_cover(venison)
  expect banquet.bite(0, here) == :venison
}

test "the id of a dish that has gone doesn't reach the one that's served next" {
  var banquet = Banquet()
  gone = banquet.serve(:stew, here)
  banquet.take_away(gone)
  pie = banquet.serve(:pie, here)
  banquet.move(gone, Spot { x: 300, y: 0 })
  banquet.toggle_cover(gone)
  banquet.take_away(gone)
  expect banquet.dishes == [Dish { id: pie, mixture: :pie, at: here }]
}
