import ./food { Food }

// A hatchling's target as its stage ends is 27 seed and 81 meat.
fn hatchlings_band(seed: Size, meat: Size) -> Band {
  earned_by(Diet { age: 3, eaten: Food { seed, meat } })
}

test hatchlings_band {
  39, 69 => :blue
  15, 69 => :blue
  39, 93 => :blue
  40, 68 => :gold
  15, 63 => :gold
  24, 0  => :gold
  14, 70 => :red
  13, 65 => :grey
  14, 68 => :grey
  40, 94 => :red
}

expect [3, 6, 9, 12].map(age => growth.target_at(age)).map(food => (food.seed, food.meat))
  == [(27, 81), (63, 153), (153, 171), (216, 216)]
