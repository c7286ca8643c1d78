// What the Queen may ask for, and which griffins suit her.
import json { Json }
import ../rules/band { Band }
import ../rules/food { Food }
import ./adult { Adult }

// She goes round these in turn. Every other one is a commission, which asks for bands.
pub table Wish       | wording: Str                        | hint: Str {
  noble              | "five noble griffins"               | "Let both halves eat their fill."
  red_red_blue_blue  | "five banded red, red, blue, blue"  | "Only meat for two stages, and then both foods."
  haunched           | "five that are all haunches"        | "Keep seed scarce as they grow up."
  red_red_gold_gold  | "five banded red, red, gold, gold"  | "Only meat for two stages, and then only seed."
  winged             | "five that are all wings"           | "Keep meat scarce as they grow up."
  gold_red_gold_red  | "five banded gold, red, gold, red"  | "Seed and meat by turns, a stage of each."
  plump              | "five plump griffins"               | "Which one dish makes them overeat most?"
  red_blue_gold_blue | "five banded red, blue, gold, blue" | "Meat, then both foods, then seed, then both."
}

pub Wish is Json

table commissioned_by(wish: Wish) -> [Band; 4]? {
  :red_red_blue_blue  => [:red, :red, :blue, :blue]
  :red_red_gold_gold  => [:red, :red, :gold, :gold]
  :gold_red_gold_red  => [:gold, :red, :gold, :red]
  :red_blue_gold_blue => [:red, :blue, :gold, :blue]
  else                => none
}

pub fn Wish.is_suited_by(self, adult: Adult) -> Bool {
  claim result == is_wanted(adult, self)

  match self {
    :noble => adult.diet().build() == :noble
    :haunched => adult.diet().build() == :haunched
    :winged => adult.diet().build() == :winged
    :plump => adult.is_plump()
    else => @prospect_of(adult.bands) == :suits
  }
}

// The Queen's taste as README.md gives it. It uses none of the helpers that the code does.
pub spec fn is_wanted(adult: Adult, wish: Wish) -> Bool {
  has_wings = adult.eaten.seed * 100 >= 216 * 80
  has_haunches = adult.eaten.meat * 100 >= 216 * 80
  match wish {
    :noble => has_wings and has_haunches
    :haunched => has_haunches and not has_wings
    :winged => has_wings and not has_haunches
    :plump => adult.eaten.seed >= 216 + 30 or adult.eaten.meat >= 216 + 30
    :red_red_blue_blue => adult.bands == [:red, :red, :blue, :blue]
    :red_red_gold_gold => adult.bands == [:red, :red, :gold, :gold]
    :gold_red_gold_red => adult.bands == [:gold, :red, :gold, :red]
    :red_blue_gold_blue => adult.bands == [:red, :blue, :gold, :blue]
  }
}

// A player can't win by starving the flocks, and a griffin that's on target is only ever noble.
pub proof fn judges_fairly(adult: Adult, wish: Wish) {
  claim if adult.eaten == Food {} and adult.bands[3] == band.earned_by(adult.diet()) {
    not wish.is_suited_by(adult)
  }

  claim if adult.eaten == Food { seed: 216, meat: 216 } and adult.bands.all(worn => worn == :blue) {
    wish.is_suited_by(adult) == (wish == :noble)
  }
}

pub type Prospect = needs(Band) | suits | cannot_suit

// How the bands that a griffin has so far stand with a commission. It's none for any other wish.
pub fn Wish.prospect_of(self, bands: [Band]) -> Prospect? {
  wanted = try commissioned_by(self)
  for stage, band in wanted {
    if stage == bands.size { return :needs(band) }
    if bands[stage] != band { return :cannot_suit }
  }

  :suits
}

// The advice never misleads: a griffin suits a commission just if it earns each band that it's said
// to need.
pub proof fn advises_truly(adult: Adult, wish: Wish) {
  require wish is not :noble | :haunched | :winged | :plump
  claim is_wanted(adult, wish) == (every stage in 0..4 {
    wish.prospect_of(adult.bands[..stage]) == :needs(adult.bands[stage])
  })

  claim is_wanted(adult, wish) == (wish.prospect_of(adult.bands) == :suits)
}
