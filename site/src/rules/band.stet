// The band that a griffin earns as a stage of its life ends.
import json { Json }
import ./diet { Diet }
import ./growth

const leeway = 12

pub type Band = blue | grey | gold | red
pub Band is Json

pub fn earned_by(diet: Diet) -> Band {
  spec seed_ahead = diet.eaten.seed - growth.target_at(diet.age).seed
  spec meat_ahead = diet.eaten.meat - growth.target_at(diet.age).meat

  claim (result == :blue) == (-12 <= seed_ahead <= 12 and -12 <= meat_ahead <= 12)
  claim (result == :grey) == (seed_ahead < -12 and meat_ahead < -12)
  claim if result is :gold | :red { (result == :gold) == (seed_ahead > meat_ahead) }

  // Going without never earns anything better than grey.
  claim if diet.age >= 3 and diet.eaten.seed == 0 and diet.eaten.meat == 0 { result == :grey }

  (seed, meat) = (diet.excess_seed(), diet.excess_meat())
  if max(seed.abs(), meat.abs()) <= leeway { return :blue }
  if max(seed, meat) < -leeway { return :grey }
  if seed > meat { :gold } else { :red }
}
