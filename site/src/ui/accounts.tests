import ../rules/dish { Spot }

test "each place in the accounts has its own seed and meat" {
  here = Spot { x: 0, y: 0 }
  var banquet = Banquet()
  banquet.clear(banquet.serve(:seed_cake, here))
  _ = banquet.serve(:stew, here)
  for seat in [0, 1, 1] {
    banquet.grow(seat)
    _ = banquet.bite(seat, here)
  }

  banquet.release(0)
  expect entries_of(banquet).map(entry => "{entry.place}: {entry.seed}, {entry.meat}") == [
    "In dishes: 90, 180",
    "In griffins: 4, 8",
    "Flown to the palace: 2, 4",
    "Cleared away: 240, 48",
    "Served in all: 336, 240",
  ]
}
