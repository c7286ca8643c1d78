// A griffin as it reaches the palace.
import json { Json }
import ../rules/band { Band }
import ../rules/diet { Diet }
import ../rules/food { Food }
import ../rules/growth { full_grown }
import ./layout { Lawn }

const plump_excess = 30

// Any more would leave it further from its target than fasting does, which the rules never allow.
// So a saved book that says otherwise is nonsense.
pub const most_eaten = 521

pub data Adult { name: Text, flock: Lawn, bands: List<Band>, eaten: Food }
  where bands.size == 4 and eaten.seed <= most_eaten and eaten.meat <= most_eaten

pub Adult is Json

// `time` is the garden's, in seconds.
pub data Arrival { adult: Adult, time: F64 }

pub fn Adult.diet(self) -> Diet { Diet { age: full_grown, eaten: @eaten } }

pub fn Adult.is_plump(self) -> Bool {
  claim result == (@eaten.seed >= 216 + 30 or @eaten.meat >= 216 + 30)

  max(@diet().excess_seed(), @diet().excess_meat()) >= plump_excess
}
