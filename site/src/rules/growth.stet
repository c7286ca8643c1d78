// A griffin grows in spurts. Each one raises its target, in a proportion that depends on its stage.
import ./food { Food }

pub const spurts_per_stage = 3
pub const full_grown = 12

// How many spurts a griffin has had. An egg has had none.
pub type Age = Int where 0 <= it <= full_grown

// `seed` and `meat` are what each spurt adds to the target. The lion half grows first, and the
// eagle half catches up when the flight feathers come in.
pub table Stage | seed: Size | meat: Size {
  hatchling     | 9          | 27
  cub           | 12         | 24
  fledgling     | 30         | 6
  yearling      | 21         | 15
}

pub table stage_at(age: Age) -> Stage {
  0..=3 => :hatchling
  4..=6 => :cub
  7..=9 => :fledgling
  else  => :yearling
}

// All that a griffin should have eaten by this age.
pub fn target_at(age: Age) -> Food {
  added_by(:hatchling, age)
    .plus(added_by(:cub, age))
    .plus(added_by(:fledgling, age))
    .plus(added_by(:yearling, age))
}

fn added_by(stage: Stage, age: Age) -> Food {
  spurts = (age - Int(stage) * spurts_per_stage).clamp(0, spurts_per_stage)
  Food { seed: stage.seed, meat: stage.meat }.times(spurts)
}

// An egg needs nothing, and each spurt asks for more of both, in its stage's proportion.
claim target_at(0) == Food {}

claim every age in 1..=full_grown {
  target_at(age).seed == target_at(age - 1).seed + stage_at(age).seed
    and target_at(age).meat == target_at(age - 1).meat + stage_at(age).meat
}

claim every stage: Stage { stage.seed > 0 and stage.meat > 0 }

// No two stages have the same proportion.
claim every a: Stage {
  every b: Stage { a == b or a.seed * b.meat != b.seed * a.meat }
}

expect target_at(0) == Food {}
expect target_at(1) == Food { seed: 9, meat: 27 }
expect target_at(4) == Food { seed: 39, meat: 105 }
expect target_at(7) == Food { seed: 93, meat: 159 }
expect target_at(full_grown) == Food { seed: 216, meat: 216 }
