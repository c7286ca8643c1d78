import ../rules/dish { Spot }

fn work(edit kitchen: Kitchen, edit banquet: Banquet) {
  for _ in 0..20 { kitchen.step(edit banquet, 0.5) }
}

test "the kitchen keeps two dishes on each lawn, and replaces one that goes" {
  var kitchen = Kitchen(:pure, 1), banquet = Banquet()
  work(edit kitchen, edit banquet)
  banquet.take_away(banquet.dishes[3].id)
  work(edit kitchen, edit banquet)
  for lawn in 0..lawn_count {
    on_lawn = banquet.dishes.filter(
      served => (layout.from_spot(served.at) - layout.lawn_center(lawn)).length() < 23
    )
    expect on_lawn.map(served => served.mixture) == [:millet, :venison]
  }
}

test "a new menu replaces the kitchen's dishes, and leaves the player's" {
  var kitchen = Kitchen(:pure, 1), banquet = Banquet()
  work(edit kitchen, edit banquet)
  _ = banquet.serve(:pie, Spot { x: 0, y: 200 })
  kitchen.change_menu(:stew, edit banquet)
  work(edit kitchen, edit banquet)
  expect banquet.dishes.size == 9 and banquet.dishes.count(served => served.mixture == :stew) == 8

  kitchen.change_menu(:closed, edit banquet)
  work(edit kitchen, edit banquet)
  expect banquet.dishes.map(served => served.mixture) == [:pie]
}

test "the cook's whim passes, but a menu that was ordered stays" {
  var left_alone = Kitchen(:whim, 1), ordered = Kitchen(:pure, 1)
  var first = Banquet(), second = Banquet()
  for _ in 0..27 {
    work(edit left_alone, edit first)
    work(edit ordered, edit second)
  }

  expect first.dishes.count(served => served.mixture == :seed_cake) == 4
  expect second.dishes.count(served => served.mixture == :venison) == 4 and second.cleared.meat == 0
}

// The mixtures on each lawn, from the one with the most seed to the one with the least.
fn lawns_of(banquet: Banquet) -> List<List<Mixture>> {
  List.filled_by(lawn_count, lawn => {
    banquet.dishes
      .filter(served => (layout.from_spot(served.at) - layout.lawn_center(lawn)).length() < 23)
      .map(served => served.mixture)
      .sorted_by(mixture => mixture.meat)
  })
}

test "each menu puts what its title says on every lawn" (seed: u16) {
  promises: List<(Text, List<Mixture>)> = [
    ("The cook's whim", [:millet, :venison]),
    ("Millet and venison", [:millet, :venison]),
    ("Nothing but pilaf", [:pilaf, :pilaf]),
    ("Nothing but pie", [:pie, :pie]),
    ("Nothing but stew", [:stew, :stew]),
    ("Nothing at all", []),
  ]

  for menu in Menu.all {
    var kitchen = Kitchen(menu, seed), banquet = Banquet()
    work(edit kitchen, edit banquet)
    for mixtures in lawns_of(banquet) { expect (menu.title, mixtures) == promises[Int(menu)] }
  }
}

test "left alone, the cook follows each good menu with a short poor one, and starts again" {
  var kitchen = Kitchen(:whim, 1), banquet = Banquet(), seconds = 0
  course: List<(Int, List<Mixture>)> = [
    (250, [:millet, :venison]),
    (260, [:millet, :seed_cake]),
    (300, [:seed_cake, :sausage]),
    (390, [:seed_cake, :sausage]),
    (400, [:stew, :venison]),
    (450, [:millet, :venison]),
  ]

  for (until, mixtures) in course {
    while seconds < until {
      work(edit kitchen, edit banquet)
      seconds += 10
    }

    expect lawns_of(banquet) == List.filled(lawn_count, mixtures)
  }
}
