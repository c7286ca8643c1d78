import ./food { Food, Mixture }

const here = Spot { x: 0, y: 0 }

// Its target is 9 seed and 27 meat.
const hatchling = Diet { age: 1 }

fn dish_of(mixture: Mixture, x: dish.Inches = 0, y: dish.Inches = 0) -> Dish {
  Dish { id: 0, mixture, at: Spot { x, y } }
}

test "between two pure foods, a griffin makes up its greater lack and then zigzags" {
  dishes = [dish_of(:millet), dish_of(:venison)]
  var diet = hatchling, meal = List<Mixture>()
  while choose(diet, here, dishes) is some(index) {
    meal.push(dishes[index].mixture)
    diet.eaten = diet.eaten.plus(dishes[index].mixture.bite())
  }

  expect meal == [:venison, :venison, :venison, :millet, :venison]
}

test "a better dish wins however far off it is, up to the edge of sight" {
  expect choose(hatchling, here, [dish_of(:pie), dish_of(:venison, 276, -368)]) == 1
  expect choose(hatchling, here, [dish_of(:pie), dish_of(:venison, 276, -369)]) == 0
}

test "a covered dish can't be seen" {
  expect choose(hatchling, here, [Dish { ..dish_of(:venison), is_covered: true }]) is none
}

test "a tie goes to the nearer dish" {
  expect choose(hatchling, here, [dish_of(:pie, 90), dish_of(:pie, -20), dish_of(:pie, 50)]) == 1
}

test "there's nothing to choose in an empty garden" { expect choose(hatchling, here, []) is none }
