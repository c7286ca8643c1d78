// A griffin as it reaches the palace.
import ../rules/band { Band }
import ../rules/diet { Diet }
import ../rules/food { Food }
import ../rules/growth { full_grown }
import ./layout { Lawn }

const plump_excess = 30

pub data Adult { name: Text, flock: Lawn, bands: List<Band>, eaten: Food } where bands.size == 4

pub fn Adult.diet(self) -> Diet { Diet { age: full_grown, eaten: @eaten } }

pub fn Adult.is_plump(self) -> Bool {
  claim result == (@eaten.seed >= 216 + 30 or @eaten.meat >= 216 + 30)

  max(@diet().excess_seed(), @diet().excess_meat()) >= plump_excess
}
