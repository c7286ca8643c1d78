// Seed and meat, which are counted in whole units, and the mixtures that they're served in.
import json { Json }

pub const bite_units = 6

pub data Food { seed: Size = 0, meat: Size = 0 }
pub Food is Json

pub fn Food.plus(self, other: Food) -> Food {
  claim result.seed == @seed + other.seed and result.meat == @meat + other.meat

  Food { seed: @seed + other.seed, meat: @meat + other.meat }
}

pub fn Food.minus(self, other: Food) -> Food {
  proved require other.seed <= @seed and other.meat <= @meat
  claim result.seed == @seed - other.seed and result.meat == @meat - other.meat

  Food { seed: @seed - other.seed, meat: @meat - other.meat }
}

pub fn Food.times(self, count: Size) -> Food {
  claim result.seed == @seed * count and result.meat == @meat * count

  Food { seed: @seed * count, meat: @meat * count }
}

// The square of the distance between two points on a chart of seed against meat. It puts distances
// in the same order, and is a whole number.
pub fn Food.gap_to(self, other: Food) -> Int {
  claim result
    == (@seed - other.seed) * (@seed - other.seed) + (@meat - other.meat) * (@meat - other.meat)
  claim result >= 0 and (result == 0) == (self == other)

  seed: Int = @seed - other.seed
  meat: Int = @meat - other.meat
  seed * seed + meat * meat
}

// `seed` and `meat` are the units in one bite.
pub table Mixture | title: Str  | seed: Size | meat: Size {
  millet          | "Millet"    | 6          | 0
  seed_cake       | "Seed cake" | 5          | 1
  pilaf           | "Pilaf"     | 4          | 2
  pie             | "Pie"       | 3          | 3
  stew            | "Stew"      | 2          | 4
  sausage         | "Sausage"   | 1          | 5
  venison         | "Venison"   | 0          | 6
}

pub fn Mixture.bite(self) -> Food {
  claim result.seed == @seed and result.meat == @meat
  claim result.seed + result.meat == bite_units

  Food { seed: @seed, meat: @meat }
}

test "the mixtures run from all seed to all meat, a unit at a time" {
  expect Mixture.all.map(mixture => "{mixture.title} {mixture.seed}:{mixture.meat}").join(", ")
    == "Millet 6:0, Seed cake 5:1, Pilaf 4:2, Pie 3:3, Stew 2:4, Sausage 1:5, Venison 0:6"
}
