// The Queen's wishes, which give the player something to aim for.
import ../rules/diet { Diet }

pub const griffins_per_wish = 5
const plump_excess = 30

pub table Wish | wording: Str                 | hint: Str {
  noble        | "five noble griffins"        | "Let both halves eat their fill."
  haunched     | "five that are all haunches" | "Keep seed scarce as they grow up."
  winged       | "five that are all wings"    | "Keep meat scarce as they grow up."
  plump        | "five plump griffins"        | "Which one dish makes them overeat most?"
}

// `pleasing` counts the griffins that have suited her present wish.
pub type Court { pub readonly granted: Size = 0, pub readonly pleasing: Size = 0 }

pub fn Court.new() -> Court { Court {} }

pub fn Court.wish(self) -> Wish { Wish.all[@granted % Wish.all.size] }

// Presents a grown griffin, and returns whether that granted the wish.
pub fn Court.receive(edit self, diet: Diet) -> Bool {
  if suits(diet, @wish()) { @pleasing += 1 }
  if @pleasing < griffins_per_wish { return false }

  (@granted, @pleasing) = (@granted + 1, 0)
  true
}

fn suits(diet: Diet, wish: Wish) -> Bool {
  match wish {
    :noble => diet.build() == :noble
    :haunched => diet.build() == :haunched
    :winged => diet.build() == :winged
    :plump => max(diet.excess_seed(), diet.excess_meat()) >= plump_excess
  }
}
