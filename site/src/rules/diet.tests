fn raised_on(mixture: Mixture) -> Diet {
  var diet = Diet {}
  for age in 1..=growth.full_grown {
    diet.age = age
    while diet.is_helped_by(mixture) { diet.eaten = diet.eaten.plus(mixture.bite()) }
  }

  diet
}

test "on pilaf alone, a griffin overeats seed to get more meat" {
  expect raised_on(:pilaf).eaten == Food { seed: 260, meat: 130 }
  expect raised_on(:pilaf).build() == :winged
}

test "on stew alone, it overeats meat to get more seed" {
  expect raised_on(:stew).eaten == Food { seed: 130, meat: 260 }
  expect raised_on(:stew).build() == :haunched
}

test "overeating a pure food gains nothing, so it stops and stays hungry" {
  expect raised_on(:millet).eaten == Food { seed: 216, meat: 0 }
  expect raised_on(:millet).is_hungry()
}

test "a bite that leaves it just as far away doesn't help" {
  diet = Diet { age: 1, eaten: Food { seed: 6, meat: 27 } }
  expect not diet.is_helped_by(:millet)
  expect diet.is_helped_by(:seed_cake)
}

test "an egg isn't hungry" { expect not Diet {}.is_hungry() }

test "a half thrives on exactly four fifths of its target" {
  expect Diet { age: 4, eaten: Food { seed: 32, meat: 84 } }.build() == :noble
  expect Diet { age: 4, eaten: Food { seed: 31, meat: 83 } }.build() == :stunted
}
