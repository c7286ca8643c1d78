import test_tabs { open_tab }
import ../reading { Ledger, read_accounts, units }
import ../rules/dish { Spot }

test "each place in the accounts has its own seed and meat" {
  here = Spot { x: 0, y: 0 }
  var banquet = Banquet()
  banquet.take_away(banquet.serve(:seed_cake, here))
  _ = banquet.serve(:stew, here)
  for seat in [0, 1, 1] {
    banquet.grow(seat)
    _ = banquet.bite(seat, here)
  }

  banquet.release(0)
  expect entries_of(banquet).map(entry => "{entry.place}: {entry.seed}, {entry.meat}") == [
    "In dishes: 90, 180",
    "In griffins: 4, 8",
    "Flown to the palace: 2, 4",
    "Cleared away: 240, 48",
    "Served in all: 336, 240",
  ]
}

test "the accounts add up, and a full dish of stew adds 96 seed and 192 meat to them"
    with test_tabs {
  tab = open_tab("/")
  before = read_accounts(tab)
  for key in ["a", "a", "s"] { tab.press(key) }
  after = read_accounts(tab)
  stew = units(96, 192)
  expect after
    == Ledger { ..before, in_dishes: before.in_dishes.plus(stew), served: before.served.plus(stew) }

  tab.click("Clear")
  Ledger { in_dishes, in_griffins, flown, cleared, served } = read_accounts(tab)
  expect in_dishes == units(0, 0) and cleared == after.in_dishes
  expect in_griffins.plus(flown).plus(cleared) == served
}
