import ../rules/dish { Spot }

fn work(edit kitchen: Kitchen, edit banquet: Banquet) {
  for _ in 0..20 { kitchen.step(edit banquet, 0.5) }
}

test "the kitchen keeps two dishes on each lawn, and replaces one that goes" {
  var kitchen = Kitchen(:pure, 1), banquet = Banquet()
  work(edit kitchen, edit banquet)
  banquet.clear(banquet.dishes[3].id)
  work(edit kitchen, edit banquet)
  for lawn in 0..lawn_count {
    on_lawn = banquet.dishes.filter(
      served => (layout.from_spot(served.at) - layout.lawn_center(lawn)).length() < 23
    )
    expect on_lawn.map(served => served.mixture) == [:millet, :venison]
  }
}

test "a new menu replaces the kitchen's dishes, and leaves the player's" {
  var kitchen = Kitchen(:pure, 1), banquet = Banquet()
  work(edit kitchen, edit banquet)
  _ = banquet.serve(:pie, Spot { x: 0, y: 200 })
  kitchen.change_menu(:stew, edit banquet)
  work(edit kitchen, edit banquet)
  expect banquet.dishes.size == 9 and banquet.dishes.count(served => served.mixture == :stew) == 8

  kitchen.change_menu(:closed, edit banquet)
  work(edit kitchen, edit banquet)
  expect banquet.dishes.map(served => served.mixture) == [:pie]
}

test "the cook's whim passes, but a menu that was ordered stays" {
  var left_alone = Kitchen(:whim, 1), ordered = Kitchen(:pure, 1)
  var first = Banquet(), second = Banquet()
  for _ in 0..27 {
    work(edit left_alone, edit first)
    work(edit ordered, edit second)
  }

  expect first.dishes.count(served => served.mixture == :seed_cake) == 4
  expect second.dishes.count(served => served.mixture == :venison) == 4 and second.cleared.meat == 0
}
