// The Queen's wishes, which give the player something to aim for.
import ../rules/diet { Diet }
import ../rules/growth { full_grown }

pub const griffins_per_wish = 5
const plump_excess = 30

pub table Wish | wording: Str                 | hint: Str {
  noble        | "five noble griffins"        | "Let both halves eat their fill."
  haunched     | "five that are all haunches" | "Keep seed scarce as they grow up."
  winged       | "five that are all wings"    | "Keep meat scarce as they grow up."
  plump        | "five plump griffins"        | "Which one dish makes them overeat most?"
}

// `pleasing` counts the griffins that have suited her present wish.
pub type Court { pub readonly granted: Size = 0, pub readonly pleasing: Size = 0 }
  claim @pleasing < griffins_per_wish

pub fn Court.new() -> Court { Court {} }

pub fn Court.wish(self) -> Wish {
  claim result == [Wish.noble, :haunched, :winged, :plump][@granted % 4]

  Wish.all[@granted % Wish.all.size]
}

pub spec fn Court.pleased_in_all(self) -> Int { @granted * 5 + @pleasing }

// Presents a grown griffin, and returns whether that granted the wish.
pub fn Court.receive(edit self, diet: Diet) -> Bool {
  spec count = old @pleasing + (if is_wanted(diet, old @wish()) { 1 } else { 0 })

  claim result == (count == 5)
  claim if result { @granted == old @granted + 1 and @pleasing == 0 }
  claim if not result { @granted == old @granted and @pleasing == count }

  if suits(diet, @wish()) { @pleasing += 1 }
  if @pleasing < griffins_per_wish { return false }

  (@granted, @pleasing) = (@granted + 1, 0)
  true
}

fn suits(diet: Diet, wish: Wish) -> Bool {
  match wish {
    :noble => diet.build() == :noble
    :haunched => diet.build() == :haunched
    :winged => diet.build() == :winged
    :plump => max(diet.excess_seed(), diet.excess_meat()) >= plump_excess
  }
}

// The Queen's taste as README.md gives it. It uses none of the helpers that `suits` does.
pub spec fn is_wanted(diet: Diet, wish: Wish) -> Bool {
  (eaten, target) = (diet.eaten, growth.target_at(diet.age))
  has_wings = eaten.seed * 100 >= target.seed * 80
  has_haunches = eaten.meat * 100 >= target.meat * 80
  match wish {
    :noble => has_wings and has_haunches
    :haunched => has_haunches and not has_wings
    :winged => has_wings and not has_haunches
    :plump => eaten.seed >= target.seed + 30 or eaten.meat >= target.meat + 30
  }
}

// A player can't win by starving the flocks, and a griffin that's on target is only ever noble.
claim every wish: Wish { not suits(Diet { age: full_grown }, wish) }

claim every wish: Wish {
  suits(Diet { age: full_grown, eaten: growth.target_at(full_grown) }, wish) == (wish == :noble)
}
