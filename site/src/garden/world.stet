// Everything that changes in the garden. None of it is on the GPU, so tests can run it by itself.
import shading { Vec2, vec2 }
import ../rules/banquet { Banquet, Seat, seat_count }
import ../rules/diet { Diet }
import ../rules/dish { Dish }
import ../rules/food { Mixture }
import ./adult { Arrival }
import ./bursts { Burst }
import ./grass
import ./griffin { Griffin, egg_seconds, flock_size }
import ./kitchen { Kitchen, Menu }
import ./layout
import ./ribbons { Ribbons }

// The flocks hatch in turn, so there's always one at each stage of life.
const seconds_between_flocks: F32 = 39
const seconds_between_siblings: F32 = 0.22
const head_start_seconds: F32 = 134

// `arrivals` has the griffins that have reached the palace, in their order, until they're taken to
// be entered in the book. The garden itself knows nothing of the Queen or her book.
pub type World {
  pub readonly banquet: Banquet,
  pub readonly griffins: List<Griffin>,
  pub readonly kitchen: Kitchen,
  pub readonly arrivals: List<Arrival> = [],
  pub readonly ribbons: Ribbons = Ribbons(),
  pub readonly bursts: List<Burst> = [],
  pub readonly time: F64 = 0.0,
  dish_ages: Map<Int, F32> = Map(),
}
  // Each griffin eats for its own seat.
  claim @griffins.size == seat_count
    and every seat in 0..seat_count { @griffins[seat].seat == seat }
  claim every seat in 0..seat_count { @griffins[seat].is_banded_for(@banquet.diets[seat].age) }
  // The kitchen holds no id that a later dish could be given.
  claim every id: Int {
    if @kitchen.owns(id) { id < @banquet.next_id }
  }
  // Every dish stands on the grass, whoever served it or moved it.
  claim every dish in @banquet.dishes { grass.has_room_at(dish.at) }
  // So will any that Undo puts back, and it will still be the player's.
  claim every dish in @banquet.undoable {
    grass.has_room_at(dish.at) and not @kitchen.owns(dish.id)
  }

// A garden with only eggs in it.
pub fn World.new(menu: Menu, seed: Int = 1) -> World {
  griffins = List.filled_by(seat_count, seat => {
    (flock, sibling) = (F32(seat / flock_size), F32(seat % flock_size))
    Griffin(seat, flock * seconds_between_flocks + sibling * seconds_between_siblings)
  })

  World { banquet: Banquet(), griffins, kitchen: Kitchen(menu, seed) }
}

// A garden that has been living for a while, as a visitor first finds it.
pub fn World.under_way() -> World {
  var world = World(:whim)
  world.time = -F64(head_start_seconds)
  world.run(head_start_seconds)
  world
}

// ## Time

const longest_step: F32 = 0.05

// A seat's generation rises by one whenever its griffin leaves the garden.
spec fn World.departures(self) -> Int { @griffins.sum(griffin => griffin.generation) }

pub fn World.run(edit self, seconds: F32) {
  // As many griffins reach the palace as have left the garden, and they queue behind the others.
  claim @arrivals.size - old @arrivals.size == @departures() - old @departures()
  claim every place, earlier in old @arrivals { identical(@arrivals[place], earlier) }

  // Undo has no time limit, and gains no dish that's eaten up or that the kitchen clears.
  claim @banquet.undoable == old @banquet.undoable

  steps = (seconds / longest_step).ceil().to_int_clamped()
  for _ in 0..steps { @step(seconds / F32(steps)) }
  @ribbons.drop_faded(@time)
  @bursts.retain(burst => burst.progress(@time) < 1)
  @dish_ages = Map.of(@banquet.dishes, dish => (dish.id, @age_of_dish(dish.id) + seconds))
}

pub fn World.age_of_dish(self, id: Int) -> F32 { @dish_ages.get(id) else 0 }

fn World.step(edit self, seconds: F32) {
  claim @arrivals.size - old @arrivals.size == @departures() - old @departures()
  claim every place, earlier in old @arrivals { identical(@arrivals[place], earlier) }
  claim @banquet.undoable == old @banquet.undoable

  @time += seconds
  @kitchen.step(edit @banquet, seconds)
  for seat in 0..seat_count {
    before = @banquet.diets[seat]
    @griffins[seat].step(edit @banquet, seconds)
    @mark_changes(seat, before)
    @ribbons.follow(@griffins[seat], @time)
    if @griffins[seat].is_gone() { @replace_with_egg(seat) }
  }
}

fn World.replace_with_egg(edit self, seat: Seat) {
  proved require @griffins[seat].doing is :leaving
  spec leaver = (old @griffins[seat]).as_adult(old @banquet.diets[seat].eaten)

  // What reaches the palace is the griffin that left, and not the egg that follows it.
  claim identical(@arrivals, old @arrivals + [Arrival { adult: leaver, time: @time }])
  claim leaver.diet() == old @banquet.diets[seat] and leaver.bands.size == 4
  claim @departures() == old @departures() + 1
  claim identical(@banquet.dishes, old @banquet.dishes)
  claim @banquet.diets[seat] == Diet {} and @griffins[seat].doing == :in_egg

  adult = @griffins[seat].as_adult(@banquet.diets[seat].eaten)
  @arrivals.push(Arrival { adult, time: @time })
  @banquet.release(seat)
  @griffins[seat] = Griffin(seat, egg_seconds, generation: @griffins[seat].generation + 1)
}

// A hatching throws up eggshell, and a bite throws up crumbs.
fn World.mark_changes(edit self, seat: Seat, before: Diet) {
  griffin = @griffins[seat]
  diet = @banquet.diets[seat]
  if before.age == 0 and diet.age > 0 {
    @bursts.push(Burst { kind: :eggshell, at: griffin.flight.at - vec2(0, 2), begins: @time })
  }

  if diet.eaten != before.eaten and griffin.doing is :eating(dish) {
    at = layout.from_spot(dish.at) - vec2(0, 1.5)
    @bursts.push(Burst { kind: :crumbs, at, begins: @time, seed: dish.mixture.seed })
  }
}

// ## The palace

pub fn World.take_arrivals(edit self) -> List<Arrival> {
  claim identical(result, old @arrivals) and identical(self, World { ..old self, arrivals: [] })

  replace(edit @arrivals, [])
}

// They go off one after another, at places spread along the palace.
pub fn World.light_fireworks(edit self, from: F64) {
  for rocket in 0..14 {
    at = vec2(F32((rocket * 5 + 6) % 13 - 6) * 11, F32(rocket % 3) * 6 - 63)
    begins = from + F64(rocket) * 0.4
    @bursts.push(Burst { kind: :firework, at, begins, seed: [0, 6, 3][rocket % 3] })
  }
}

// ## What the player can do

pub fn World.serve(edit self, mixture: Mixture, at: Vec2) {
  spec before = old @banquet.dishes
  spec served = Dish { id: old @banquet.next_id, mixture, at: layout.spot_for_dish(at) }

  claim @banquet.dishes == before.filter(dish => not @kitchen.lets_go(dish, before)) + [served]
  claim @banquet.dishes.size == min(before.size + 1, 40)
  claim identical(@kitchen, old @kitchen) and not @kitchen.owns(served.id)
  claim @banquet.undoable == old @banquet.undoable

  _ = @banquet.serve(mixture, layout.spot_for_dish(at), kitchen_ids: @kitchen.dish_ids())
}

pub fn World.change_menu(edit self, menu: Menu) {
  claim @kitchen.menu == menu and @banquet.undoable == old @banquet.undoable
  claim every dish in old @banquet.dishes {
    @banquet.dishes.has(dish) != (old @kitchen).owns(dish.id)
  }

  @kitchen.change_menu(menu, edit @banquet)
}

pub fn World.move_dish(edit self, id: Int, to: Vec2) {
  claim @banquet.dishes == banquet.after_moving(id, layout.spot_for_dish(to), old @banquet.dishes)
  claim identical(@kitchen, old @kitchen) and @banquet.undoable == old @banquet.undoable

  @banquet.move(id, layout.spot_for_dish(to))
}

pub fn World.toggle_cover(edit self, id: Int) {
  claim @banquet.dishes == banquet.after_toggling(id, old @banquet.dishes)
  claim identical(@kitchen, old @kitchen) and @banquet.undoable == old @banquet.undoable

  @banquet.toggle_cover(id)
}

pub fn World.clear_dishes(edit self) {
  spec players = (old @banquet.dishes).filter(dish => not (old @kitchen).owns(dish.id))

  claim @banquet.dishes.is_empty() and identical(@banquet.diets, old @banquet.diets)
  claim @banquet.undoable == (if players.is_empty() { old @banquet.undoable } else { players })

  @banquet.clear_dishes(kitchen_ids: @kitchen.dish_ids())
}

// Returns how many of the player's dishes there was no room for.
pub fn World.undo_clear(edit self) -> Int {
  spec before = old @banquet

  claim result == max(before.undoable.size + before.dishes.size - 40, 0)
  claim @banquet.dishes == before.undoable[result..] + before.dishes
  claim @banquet.undoable == (if before.dishes.size == 40 { before.undoable } else { [] })

  // No dish is given back twice: it's never in the garden twice over, or both there and to come.
  claim every dish in @banquet.dishes {
    @banquet.dishes.count(other => other.id == dish.id) == 1
      and every other in @banquet.undoable { other.id != dish.id }
  }

  // It turns no time back, for the griffins, the palace or the kitchen, and serves nothing.
  claim identical(self, World { ..old self, banquet: @banquet })
  claim identical(@banquet.diets, before.diets)
  claim @banquet.served == before.served and @banquet.flown == before.flown

  @banquet.undo_clear()
}
