// How far the player has got with the Queen's wishes.
import ./adult { Adult }
import ./wish { Wish, is_wanted }

pub const griffins_per_wish = 5

// `pleasing` counts the griffins that have suited her present wish.
pub type Court { pub readonly granted: Size = 0, pub readonly pleasing: Size = 0 }
  claim @pleasing < griffins_per_wish

pub fn Court.new() -> Court { Court {} }

pub fn Court.wish(self) -> Wish {
  claim result
    == [
      Wish.noble, :red_red_blue_blue, :haunched, :red_red_gold_gold, :winged, :gold_red_gold_red,
      :plump, :red_blue_gold_blue,
    ][@granted % 8]

  Wish.all[@granted % Wish.all.size]
}

pub spec fn Court.pleased_in_all(self) -> Int { @granted * 5 + @pleasing }

// Presents a grown griffin, and returns whether that granted the wish.
pub fn Court.receive(edit self, adult: Adult) -> Bool {
  spec count = old @pleasing + (if is_wanted(adult, old @wish()) { 1 } else { 0 })

  claim result == (count == 5)
  claim if result { @granted == old @granted + 1 and @pleasing == 0 }
  claim if not result { @granted == old @granted and @pleasing == count }

  if @wish().is_suited_by(adult) { @pleasing += 1 }
  if @pleasing < griffins_per_wish { return false }

  (@granted, @pleasing) = (@granted + 1, 0)
  true
}
