// One griffin's life, from its egg to the day that it flies away. What it eats is up to the rules,
// and this only takes it there.
import math { tau }
import shading { Vec2, direction, saturate, vec2 }
import ../rules/band { Band }
import ../rules/banquet { Banquet, Seat, seat_count }
import ../rules/choice
import ../rules/diet { Diet }
import ../rules/dish { Dish, Spot }
import ../rules/food { Food }
import ../rules/growth { Age, full_grown, spurts_per_stage }
import ./adult { Adult, most_eaten }
import ./flight { Flight }
import ./layout { lawn_count }
import ./names

pub const flock_size = seat_count / lawn_count
pub const egg_seconds: F32 = 6
pub const spurt_seconds: F32 = 12
pub const chew_seconds: F32 = 0.55
const search_seconds: F32 = 4
const stage_seconds: F32 = spurt_seconds * spurts_per_stage
const youth_seconds: F32 = spurt_seconds * full_grown
const farewell_seconds: F32 = 6

pub type Doing = in_egg | fetching(Dish) | eating(Dish) | searching | resting | leaving

// `lived` counts seconds from hatching, so it's negative in the egg. `history` is what it had eaten
// in all after each bite. `chewing` and `patience` are seconds that count down.
pub type Griffin {
  pub readonly seat: Seat,
  pub readonly generation: Int,
  pub readonly flight: Flight,
  pub readonly lived: F32,
  pub readonly doing: Doing = :in_egg,
  pub readonly history: List<Food> = [Food {}],
  pub readonly bands: List<Band> = [],
  pub readonly chewing: F32 = 0,
  pub readonly drowsiness: F32 = 0,
  patience: F32 = 0,
}

pub fn Griffin.new(seat: Seat, hatches_in: F32, generation: Int = 0) -> Griffin {
  in_nest = nest_of(seat) + direction(bearing_of(seat)) * vec2(2.9, 1.2) + vec2(0, 0.7)
  Griffin { seat, generation, flight: Flight(in_nest, bearing_of(seat) * 2), lived: -hatches_in }
}

fn nest_of(seat: Seat) -> Vec2 { layout.lawn_center(seat / flock_size) }

// A flock spaces itself evenly round its nest, and each flock is turned a little further.
fn bearing_of(seat: Seat) -> F32 {
  F32(seat % flock_size) * tau / flock_size + F32(seat / flock_size) * tau / 10
}

pub fn Griffin.name(self) -> Text { names.numbered(@generation * seat_count + @seat) }

pub fn Griffin.as_adult(self, eaten: Food) -> Adult {
  proved require @bands.size == 4 and max(eaten.seed, eaten.meat) <= most_eaten
  claim result.bands == @bands and result.eaten == eaten

  Adult { name: @name(), flock: @seat / flock_size, bands: @bands, eaten }
}

pub fn Griffin.is_gone(self) -> Bool {
  @doing is :leaving and @lived >= youth_seconds + farewell_seconds
}

// This is rounded up. An egg isn't in a stage yet, and one that's leaving has finished them all.
pub fn Griffin.seconds_left_in_stage(self) -> Int? {
  if @doing is :in_egg | :leaving { return none }
  (F32(@bands.size + 1) * stage_seconds - @lived).ceil().to_int()
}

// It has a band for each stage that's behind it, and only sets off once it's full grown.
pub spec fn Griffin.is_banded_for(self, age: Age) -> Bool {
  if @doing is :leaving {
    age == 12 and @bands.size == 4
  } else {
    @bands.size == max(age - 1, 0) / 3
  }
}

pub fn Griffin.step(edit self, edit banquet: Banquet, seconds: F32) {
  proved require @is_banded_for(banquet.diets[@seat].age)
  spec eye = layout.to_spot(old @flight.at)
  spec before = old banquet.diets[@seat]

  // A band goes by what it had eaten before this step's spurt or bite, and the earlier ones stay.
  claim @bands == old @bands or @bands == old @bands + [band.earned_by(before)]
  claim (@bands != old @bands)
    == ((before.age is 3 | 6 | 9 and banquet.diets[@seat].age != before.age)
      or (@doing is :leaving and (old @doing) is not :leaving))
  claim @is_banded_for(banquet.diets[@seat].age)
  claim @lived < 0 or follows_the_rule(@doing, banquet.diets[@seat], eye, banquet.dishes)
  claim explains(@doing, old banquet.diets[@seat].eaten, banquet.diets[@seat].eaten)
  claim @seat == old @seat and @generation == old @generation
  claim every other in 0..seat_count {
    other == @seat or banquet.diets[other] == (old banquet.diets)[other]
  }

  @lived += seconds
  @chewing = max(@chewing - seconds, 0)
  is_settled = @doing is :resting and @flight.lift < 0.1
  @drowsiness = saturate(@drowsiness + seconds * (if is_settled { 1.2 } else { -6 }))
  if @lived < 0 { return }

  diet = banquet.diets[@seat]
  if @doing is :leaving { return @leave(seconds) }
  if @lived >= F32(diet.age) * spurt_seconds {
    if diet.age > 0 and diet.age % spurts_per_stage == 0 { @bands.push(band.earned_by(diet)) }
    if diet.age == full_grown { return @leave(seconds) }
    banquet.grow(@seat)
    @patience = search_seconds
  }

  if @doing is :eating(dish) and @chewing > 0 {
    @approach(dish, seconds)
  } else if banquet.choice(@seat, layout.to_spot(@flight.at)) is some(dish) {
    @fetch(dish, edit banquet, seconds)
  } else if @patience > 0 and banquet.diets[@seat].is_hungry() {
    @search(seconds)
  } else {
    @rest(seconds)
  }
}

// It only flies to the best dish in sight, and only searches or rests if no bite would help.
spec fn follows_the_rule(doing: Doing, diet: Diet, eye: Spot, dishes: [Dish]) -> Bool {
  match doing {
    :fetching(dish) => dishes.has(dish) and choice.is_best(dish, diet, eye, dishes)
    :searching | :resting => every dish in dishes { not choice.is_tempting(dish, diet, eye) }
    :eating(_) | :leaving => true
    :in_egg => false
  }
}

// It takes at most one bite at a time, of the mixture that it's seen to be eating.
spec fn explains(doing: Doing, before: Food, after: Food) -> Bool {
  after == before
    or (doing is :eating(dish)
      and after.seed == before.seed + dish.mixture.seed
      and after.meat == before.meat + dish.mixture.meat)
}

fn Griffin.fetch(edit self, dish: Dish, edit banquet: Banquet, seconds: F32) {
  @doing = :fetching(dish)
  if @flight.has_reached(@place_at(dish))
      and banquet.bite(@seat, layout.to_spot(@flight.at)) is not none {
    (@doing, @chewing) = (:eating(dish), chew_seconds)
    @history.push(banquet.diets[@seat].eaten)
  }

  @approach(dish, seconds)
}

fn Griffin.approach(edit self, dish: Dish, seconds: F32) {
  @flight.steer(@place_at(dish), layout.from_spot(dish.at), seconds)
}

// A flock stands behind a dish and to its sides, since one that stood in front would hide it. Each
// flock is turned a little further. An older griffin is larger, and stands further back.
fn Griffin.place_at(self, dish: Dish) -> Vec2 {
  degrees = F32(164 + @seat % flock_size * 47 + @seat / flock_size * 8)
  ring = vec2(6, 4).mix(vec2(8.8, 6), @lived / youth_seconds)
  layout.from_spot(dish.at) + direction(degrees.to_radians()) * ring + vec2(0, 0.8)
}

// It circles its own lawn, in case there's a dish just out of sight.
fn Griffin.search(edit self, seconds: F32) {
  @doing = :searching
  @patience -= seconds
  ahead = nest_of(@seat) + direction(@lived * 1.3) * vec2(20, 13) + direction(bearing_of(@seat)) * 3
  @flight.steer(ahead, ahead, seconds)
}

fn Griffin.rest(edit self, seconds: F32) {
  @doing = :resting
  nest = nest_of(@seat)
  @flight.steer(nest + direction(bearing_of(@seat)) * vec2(12, 7.5) + vec2(0, 2), nest, seconds)
}

fn Griffin.leave(edit self, seconds: F32) {
  @doing = :leaving
  over_the_palace = vec2(nest_of(@seat).x * -0.6, -73) + direction(bearing_of(@seat)) * vec2(8, 1)
  @flight.steer(over_the_palace, over_the_palace, seconds)
}
