// What one griffin has eaten, what it still wants, and what that makes of it.
import ./food { Food, Mixture, bite_units }
import ./growth { Age }

pub data Diet { age: Age = 0, eaten: Food = Food {} }

pub fn Diet.target(self) -> Food { growth.target_at(@age) }

pub fn Diet.gap(self) -> Int {
  claim result == squared_miss(@eaten.seed, @eaten.meat, @age)

  @eaten.gap_to(@target())
}

pub fn Diet.gap_after(self, mixture: Mixture) -> Int {
  claim result == squared_miss(@eaten.seed + mixture.seed, @eaten.meat + mixture.meat, @age)

  @eaten.plus(mixture.bite()).gap_to(@target())
}

spec fn squared_miss(seed: Int, meat: Int, age: Age) -> Int {
  target = growth.target_at(age)
  (target.seed - seed) * (target.seed - seed) + (target.meat - meat) * (target.meat - meat)
}

pub fn Diet.is_helped_by(self, mixture: Mixture) -> Bool {
  // A griffin only ever overeats one ingredient for the sake of the other.
  claim if result {
    (mixture.seed > 0 and @eaten.seed < @target().seed)
      or (mixture.meat > 0 and @eaten.meat < @target().meat)
  }

  // It never turns down a bite that it has room for.
  claim if @eaten.seed + mixture.seed <= @target().seed
      and @eaten.meat + mixture.meat <= @target().meat {
    result
  }

  @gap_after(mixture) < @gap()
}

pub spec fn Diet.is_no_worse_than_fasting(self) -> Bool {
  Food { seed, meat } = @target()
  (seed_gap, meat_gap) = (@eaten.seed - seed, @eaten.meat - meat)
  seed_gap * seed_gap + meat_gap * meat_gap <= seed * seed + meat * meat
}

pub proof fn closer_is_no_worse(before: Diet, after: Diet) {
  require before.is_no_worse_than_fasting() and after.age == before.age
  require squared_miss(after.eaten.seed, after.eaten.meat, after.age)
    < squared_miss(before.eaten.seed, before.eaten.meat, before.age)
  claim after.is_no_worse_than_fasting()
}

// These are negative while it's short of its target.
pub fn Diet.excess_seed(self) -> Int { Int(@eaten.seed) - @target().seed }
pub fn Diet.excess_meat(self) -> Int { Int(@eaten.meat) - @target().meat }

// Whether either half is short of a whole bite.
pub fn Diet.is_hungry(self) -> Bool {
  claim result == (@eaten.seed + 6 <= @target().seed or @eaten.meat + 6 <= @target().meat)

  min(@excess_seed(), @excess_meat()) <= -bite_units
}

pub table Build | title: Str {
  noble         | "Noble"
  winged        | "All wings"
  haunched      | "All haunches"
  stunted       | "Stunted"
}

// A half has thrived if it's had four fifths of what it needs.
pub fn Diet.build(self) -> Build {
  claim (result is :noble | :winged) == (@eaten.seed * 100 >= @target().seed * 80)
  claim (result is :noble | :haunched) == (@eaten.meat * 100 >= @target().meat * 80)

  target = @target()
  build_of(@eaten.seed * 5 >= target.seed * 4, @eaten.meat * 5 >= target.meat * 4)
}

table build_of(eagle_thrived: Bool, lion_thrived: Bool) -> Build {
  true  | true  => :noble
  true  | false => :winged
  false | true  => :haunched
  false | false => :stunted
}
