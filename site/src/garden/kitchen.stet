// The palace kitchen, which keeps two dishes on each lawn so that the garden lives by itself.
import math { tau }
import random { Rng }
import shading { Vec2, direction, vec2 }
import ../rules/banquet { Banquet }
import ../rules/dish { Dish }
import ../rules/food { Mixture }
import ./layout { lawn_count }

const seconds_between_dishes: F32 = 0.4

pub table Menu | title: Str {
  whim         | "The cook's whim"
  pure         | "Millet and venison"
  pilaf        | "Nothing but pilaf"
  pie          | "Nothing but pie"
  stew         | "Nothing but stew"
  closed       | "Nothing at all"
}

// The dishes for the two ends of a lawn.
pub type Pair = (Mixture, Mixture)

// The cook goes round these in turn. Every other pair is a poor one, which no griffin can mix to
// suit itself.
data Whim { pair: Pair, seconds: F32 }

const whims = [
  Whim { pair: (:millet, :venison), seconds: 255 },
  Whim { pair: (:millet, :seed_cake), seconds: 40 },
  Whim { pair: (:seed_cake, :sausage), seconds: 100 },
  Whim { pair: (:stew, :venison), seconds: 45 },
]

// Each lawn has two places, and `dishes` has the id of the dish that was last served in each.
pub type Kitchen {
  pub readonly menu: Menu,
  whim: Int = 0,
  dishes: List<Int?> = List.filled(lawn_count * 2, none),
  until_dish: F32 = 0,
  until_whim: F32 = whims[0].seconds,
  rng: Rng,
}
  claim 0 <= @whim < whims.size

pub fn Kitchen.new(menu: Menu, seed: Int) -> Kitchen { Kitchen { menu, rng: random.new(seed) } }

pub fn Kitchen.serving(self) -> Pair? {
  match @menu {
    :whim => whims[@whim].pair
    :pure => (:millet, :venison)
    :pilaf => (:pilaf, :pilaf)
    :pie => (:pie, :pie)
    :stew => (:stew, :stew)
    :closed => none
  }
}

// What each menu's title promises.
spec fn Kitchen.offers(self, mixture: Mixture) -> Bool {
  match @menu {
    :whim => mixture == whims[@whim].pair.0 or mixture == whims[@whim].pair.1
    :pure => mixture is :millet | :venison
    :pilaf => mixture == :pilaf
    :pie => mixture == :pie
    :stew => mixture == :stew
    :closed => false
  }
}

pub spec fn Kitchen.owns(self, id: Int) -> Bool { @dishes.has(some(id)) }

// There are eight at most, so a full garden always has a dish of the player's.
pub fn Kitchen.dish_ids(self) -> List<Int> {
  claim every id: Int { result.has(id) == @owns(id) }

  @dishes.filter_map(served => served)
}

// The only dish that a new one may push out is the player's oldest, and only from a full garden.
pub spec fn Kitchen.lets_go(self, dish: Dish, dishes: [Dish]) -> Bool {
  dishes.size == 40
    and not @owns(dish.id)
    and every other in dishes { @owns(other.id) or dish.id <= other.id }
}

pub fn Kitchen.change_menu(edit self, menu: Menu, edit banquet: Banquet) {
  claim @menu == menu and @dishes == old @dishes
  claim every dish in old banquet.dishes { @owns(dish.id) or banquet.dishes.has(dish) }
  claim every dish in banquet.dishes { not @owns(dish.id) and (old banquet.dishes).has(dish) }
  claim identical(banquet.diets, old banquet.diets)

  @menu = menu
  @take_away_own_dishes(edit banquet)
}

fn Kitchen.take_away_own_dishes(self, edit banquet: Banquet) {
  claim every dish in banquet.dishes { not @owns(dish.id) and (old banquet.dishes).has(dish) }

  for served in @dishes {
    // If any has gone then the garden isn't full, so the next one served won't push another out.
    invariant banquet.dishes == old banquet.dishes or banquet.dishes.size < old banquet.dishes.size

    if served is some(id) { banquet.take_away(id) }
  }
}

pub fn Kitchen.step(edit self, edit banquet: Banquet, seconds: F32) {
  spec before = old banquet.dishes

  // Each dish that it adds is on the menu, and those are the only ones that it comes to own.
  claim every dish in banquet.dishes {
    before.has(dish) or (@offers(dish.mixture) and @owns(dish.id))
  }

  claim every id: Int {
    if @owns(id) {
      (old self).owns(id) or old banquet.next_id <= id < banquet.next_id
    }
  }

  // Its own dishes stay as they are while the cook's whim lasts. So do the player's, except for one
  // that makes way for a new dish.
  claim every dish in before {
    banquet.dishes.has(dish)
      or ((old self).owns(dish.id) and @whim != old @whim)
      or ((old self).lets_go(dish, before) and banquet.dishes.size == 40)
  }

  // It never loses track of a dish, and none of its own outlasts a change of the cook's whim.
  claim every dish in banquet.dishes {
    if (old self).owns(dish.id) and before.has(dish) { @owns(dish.id) and @whim == old @whim }
  }

  claim @menu == old @menu and identical(banquet.diets, old banquet.diets)

  if @menu == :whim { @until_whim -= seconds }
  if @until_whim <= 0 {
    @whim = (@whim + 1) % whims.size
    @until_whim = whims[@whim].seconds
    @take_away_own_dishes(edit banquet)
  }

  @until_dish -= seconds
  if @until_dish <= 0 {
    @until_dish = seconds_between_dishes
    @replace_a_dish(edit banquet)
  }
}

fn Kitchen.replace_a_dish(edit self, edit banquet: Banquet) {
  place = @dishes.find_where(served => not (served is some(id) and banquet.dish(id) is not none))
    else return
  pair = @serving() else return
  mixture = if place % 2 == 0 { pair.0 } else { pair.1 }
  at = @somewhere_near(place)
  @dishes[place] = banquet.serve(mixture, layout.spot_for_dish(at), kitchen_ids: @dish_ids())
}

// A lawn's two places are at its opposite ends.
fn Kitchen.somewhere_near(edit self, place: Int) -> Vec2 {
  bearing = F32(place % 2) * tau / 2 + F32(@rng.float() - 0.5) * 2
  layout.lawn_center(place / 2) - direction(bearing) * vec2(22, 15)
}
