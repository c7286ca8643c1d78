// All the food in the garden, whether it's in a dish or in a griffin. Other modules can only change
// a Banquet through these methods, so its rules hold whatever they do.
import ./choice
import ./diet { Diet }
import ./dish { Dish, Spot, full_bites }
import ./food { Food, Mixture }
import ./growth { full_grown }

pub const seat_count = 20
pub const max_dishes = 40

// Each griffin has a seat, which passes to an egg when it leaves.
pub type Seat = Int where 0 <= it < seat_count

// `undoable` has the dishes that Undo would put back. Until it does, their food counts as cleared.
pub type Banquet {
  pub readonly diets: List<Diet>,
  pub readonly dishes: List<Dish> = [],
  pub readonly undoable: List<Dish> = [],
  pub readonly served: Food = Food {},
  pub readonly cleared: Food = Food {},
  pub readonly flown: Food = Food {},
  pub readonly next_id: Int = 0,
} where diets.size == seat_count
  // Each unit that was served is in a dish or a griffin, was cleared away, or has flown off.
  claim @served.seed
    == @dishes.sum(dish => dish.seed())
      + @diets.sum(diet => diet.eaten.seed)
      + @cleared.seed
      + @flown.seed
  claim @served.meat
    == @dishes.sum(dish => dish.meat())
      + @diets.sum(diet => diet.eaten.meat)
      + @cleared.meat
      + @flown.meat
  // However it's fed, no griffin is further from its target than if it had never eaten.
  claim every diet in @diets { diet.is_no_worse_than_fasting() }
  claim @dishes.size <= max_dishes
  // Ids rise from the oldest dish to the newest, so no two dishes share one.
  claim every later in 0..@dishes.size {
    every earlier in 0..later { @dishes[earlier].id < @dishes[later].id }
  }
  claim every dish in @dishes { dish.id < @next_id }
  // An undoable dish is older than any in the garden, so putting it back can't make two of it.
  claim every later in 0..@undoable.size {
    every earlier in 0..later { @undoable[earlier].id < @undoable[later].id }
  }
  claim every gone in @undoable {
    gone.id < @next_id and every dish in @dishes { gone.id < dish.id }
  }
  // Putting them back takes no more out of the accounts than clearing them put in.
  claim @undoable.sum(dish => dish.seed()) <= @cleared.seed
  claim @undoable.sum(dish => dish.meat()) <= @cleared.meat

pub fn Banquet.new() -> Banquet { Banquet { diets: List.filled(seat_count, Diet {}) } }

// ## Dishes

// A dish is the kitchen's if its id is in `kitchen_ids`, and otherwise it's the player's.

pub fn Banquet.dish(self, id: Int) -> Dish? {
  claim (result is none) == (every dish in @dishes { dish.id != id })
  claim every dish in @dishes { dish.id != id or result == dish }

  @dishes[try @position_of(id)]
}

fn Banquet.position_of(self, id: Int) -> Size? { @dishes.find_where(dish => dish.id == id) }

// Sets out a full dish, and returns its id. If there are too many, it first takes away the player's
// oldest.
pub fn Banquet.serve(edit self, mixture: Mixture, at: Spot, kitchen_ids: [Int] = []) -> Int {
  spec before = old @dishes
  spec kept = before.filter(dish => not makes_way(dish, before, kitchen_ids))

  claim @dishes == kept + [Dish { id: result, mixture, at, bites: 48, is_covered: false }]
  claim @dishes.size == min(before.size + 1, 40)
  claim result == old @next_id and @next_id == result + 1
  claim @served.seed == old @served.seed + mixture.seed * full_bites
  claim @served.meat == old @served.meat + mixture.meat * full_bites
  claim identical(@diets, old @diets) and @flown == old @flown and @undoable == old @undoable

  if @dishes.size == max_dishes {
    oldest =
      @dishes.first_where(dish => not kitchen_ids.has(dish.id)) else panic("all are the kitchen's")
    prove kept == before.filter(dish => dish.id != oldest.id)
    @take_away(oldest.id)
  }

  id = @next_id
  @next_id += 1
  @dishes.push(Dish { id, mixture, at })
  @served = @served.plus(mixture.bite().times(full_bites))
  id
}

spec fn makes_way(dish: Dish, dishes: [Dish], kitchen_ids: [Int]) -> Bool {
  dishes.size == 40
    and not kitchen_ids.has(dish.id)
    and every other in dishes { kitchen_ids.has(other.id) or dish.id <= other.id }
}

// Clears one dish away for good. Like `move` and `toggle_cover`, it does nothing if that has gone.
pub fn Banquet.take_away(edit self, id: Int) {
  claim @dishes == (old @dishes).filter(dish => dish.id != id)
  claim identical(self, Banquet { ..old self, dishes: @dishes, cleared: @cleared })

  index = @position_of(id) else return
  dish = @dishes.remove(index)
  @cleared = @cleared.plus(dish.mixture.bite().times(dish.bites))
}

// The player's Clear, which takes every dish. Undo can then put back the player's, or if there were
// none, those of the Clear before.
pub fn Banquet.clear_dishes(edit self, kitchen_ids: [Int]) {
  spec taken = (old @dishes).filter(dish => not kitchen_ids.has(dish.id))

  claim @dishes.is_empty()
  claim @undoable == (if taken.is_empty() { old @undoable } else { taken })
  claim identical(self, Banquet {
    ..old self,
    dishes: @dishes,
    undoable: @undoable,
    cleared: @cleared,
  })

  players = @dishes.filter(dish => not kitchen_ids.has(dish.id))
  if not players.is_empty() { @undoable = players }
  @cleared = @cleared.plus(food_in(@dishes))
  @dishes.clear()
}

// Puts back the undoable dishes, or the newest of them if they don't all fit, and returns how many
// it left out. Those are gone for good, unless the garden was so full that nothing came back.
pub fn Banquet.undo_clear(edit self) -> Int {
  spec room = 40 - old @dishes.size

  claim result == max(old @undoable.size - room, 0)
  claim @dishes == (old @undoable)[result..] + old @dishes
  claim if room == 0 { identical(self, old self) } else { @undoable.is_empty() }
  claim identical(self, Banquet {
    ..old self,
    dishes: @dishes,
    undoable: @undoable,
    cleared: @cleared,
  })

  if @dishes.size == max_dishes { return @undoable.size }
  left_out = max(@undoable.size + @dishes.size - max_dishes, 0)
  @cleared = @cleared.minus(food_in(@undoable[left_out..]))
  @dishes = @undoable[left_out..] + @dishes
  @undoable.clear()
  left_out
}

fn food_in(dishes: [Dish]) -> Food {
  Food { seed: dishes.sum(dish => dish.seed()), meat: dishes.sum(dish => dish.meat()) }
}

pub fn Banquet.move(edit self, id: Int, to: Spot) {
  claim @dishes == after_moving(id, to, old @dishes)
  claim identical(self, Banquet { ..old self, dishes: @dishes })

  if @position_of(id) is some(index) { @dishes[index].at = to }
}

pub spec fn after_moving(id: Int, to: Spot, dishes: [Dish]) -> [Dish] {
  dishes.map(dish => if dish.id == id { Dish { ..dish, at: to } } else { dish })
}

pub fn Banquet.toggle_cover(edit self, id: Int) {
  claim @dishes == after_toggling(id, old @dishes)
  claim identical(self, Banquet { ..old self, dishes: @dishes })

  if @position_of(id) is some(index) { @dishes[index].is_covered = not @dishes[index].is_covered }
}

pub spec fn after_toggling(id: Int, dishes: [Dish]) -> [Dish] {
  dishes.map(dish => {
    if dish.id == id { Dish { ..dish, is_covered: not dish.is_covered } } else { dish }
  })
}

// ## Griffins

pub fn Banquet.choice(self, seat: Seat, eye: Spot) -> Dish? {
  claim (result is none)
    == (every dish in @dishes { not choice.is_tempting(dish, @diets[seat], eye) })
  claim if result is some(dish) {
    @dishes.has(dish) and choice.is_best(dish, @diets[seat], eye, @dishes)
  }

  @dishes[try choice.choose(@diets[seat], eye, @dishes)]
}

// Takes one bite of the griffin's choice, if that's in reach, and says what it was. The caller
// doesn't name a dish, so it can't feed a griffin against its will.
pub fn Banquet.bite(edit self, seat: Seat, beak: Spot) -> Mixture? {
  spec before = old @diets[seat]
  spec menu = old @dishes
  spec chosen = old @choice(seat, beak)

  // It goes without only if it chose no dish, or that's out of reach. The bite comes out of the
  // very dish that it chose, which goes if it's empty, and no other changes.
  claim (result is not none) == (chosen is some(dish) and dish.is_in_reach_of(beak))
  claim if result is some(mixture) and chosen is some(bitten) {
    mixture == bitten.mixture and @dishes == after_a_bite_of(bitten, menu)
  }

  // It swallows the whole mixture, and ends up closer to its target.
  claim if result is some(mixture) {
    @diets[seat].eaten.seed == before.eaten.seed + mixture.seed
      and @diets[seat].eaten.meat == before.eaten.meat + mixture.meat
      and @diets[seat].age == before.age
      and @diets[seat].gap() < before.gap()
  }

  claim if result is none { identical(self, old self) }
  claim identical(self, Banquet { ..old self, diets: @diets, dishes: @dishes })
  claim every other in 0..seat_count { other == seat or @diets[other] == (old @diets)[other] }

  index = try choice.choose(@diets[seat], beak, @dishes)
  if not @dishes[index].is_in_reach_of(beak) { return none }

  mixture = @dishes[index].mixture
  @diets[seat].eaten = @diets[seat].eaten.plus(mixture.bite())
  proof diet.closer_is_no_worse(before, @diets[seat])
  if @dishes[index].bites == 1 { _ = @dishes.remove(index) } else { @dishes[index].bites -= 1 }
  mixture
}

spec fn after_a_bite_of(bitten: Dish, menu: [Dish]) -> [Dish] {
  if bitten.bites == 1 { return menu.filter(dish => dish.id != bitten.id) }
  menu.map(dish => if dish.id == bitten.id {
    Dish { ..bitten, bites: bitten.bites - 1 }
  } else {
    dish
  })
}

// Gives a griffin a growth spurt, which raises its target.
pub fn Banquet.grow(edit self, seat: Seat) {
  claim @diets[seat].age == min(old @diets[seat].age + 1, full_grown)
  claim @diets[seat].eaten == old @diets[seat].eaten
  claim every other in 0..seat_count { other == seat or @diets[other] == (old @diets)[other] }
  claim identical(self, Banquet { ..old self, diets: @diets })

  if @diets[seat].age < full_grown { @diets[seat].age += 1 }
}

// A griffin flies off with all that it has eaten, and an egg takes its seat.
pub fn Banquet.release(edit self, seat: Seat) {
  claim @diets[seat] == Diet {}
  claim every other in 0..seat_count { other == seat or @diets[other] == (old @diets)[other] }
  claim identical(self, Banquet { ..old self, diets: @diets, flown: @flown })

  @flown = @flown.plus(@diets[seat].eaten)
  @diets[seat] = Diet {}
}
