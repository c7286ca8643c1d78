// How a griffin picks a dish.
import ./diet { Diet }
import ./dish { Dish, Spot }

// The position of the visible dish whose next bite brings a griffin closest to its target, or none
// if no bite helps. Of dishes that are equally good, it picks the nearest.
pub fn choose(diet: Diet, eye: Spot, dishes: [Dish]) -> Size? {
  claim (result is none) == (every dish in dishes { not is_tempting(dish, diet, eye) })
  claim if result is some(chosen) {
    chosen < dishes.size and is_best(dishes[chosen], diet, eye, dishes)
  }

  var best: Size? = none
  for index, dish in dishes {
    if not dish.is_visible_from(eye) or not diet.is_helped_by(dish.mixture) { continue }
    if best is some(rival) and rank(dishes[rival], diet, eye) <= rank(dish, diet, eye) { continue }
    best = index
  }

  best
}

fn rank(dish: Dish, diet: Diet, eye: Spot) -> (Int, Int) {
  (diet.gap_after(dish.mixture), dish.at.distance_squared(eye))
}

pub spec fn is_tempting(dish: Dish, diet: Diet, eye: Spot) -> Bool {
  dish.is_visible_from(eye) and diet.gap_after(dish.mixture) < diet.gap()
}

pub spec fn is_best(dish: Dish, diet: Diet, eye: Spot, dishes: [Dish]) -> Bool {
  is_tempting(dish, diet, eye) and every other in dishes { not beats(other, dish, diet, eye) }
}

spec fn beats(other: Dish, dish: Dish, diet: Diet, eye: Spot) -> Bool {
  (theirs, ours) = (diet.gap_after(other.mixture), diet.gap_after(dish.mixture))
  is_nearer = other.at.distance_squared(eye) < dish.at.distance_squared(eye)
  other.is_visible_from(eye) and (theirs < ours or (theirs == ours and is_nearer))
}
