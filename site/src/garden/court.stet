// The Queen's book, and how far the player has got with her wishes.
import json { Json }
import ./adult { Adult, Arrival }
import ./wish { Wish, is_wanted }

pub const griffins_per_wish = 5
pub const entries_kept = 60

pub data Entry { number: Size, adult: Adult, counted_toward: Wish? }
pub Entry is Json

// `pleasing` counts the griffins that have suited her present wish, and `arrivals` all that have
// reached the palace. Each "Start again" begins a new `edition`, which tells its book from any
// other.
pub type Court {
  pub readonly edition: Text? = none,
  pub readonly granted: Size = 0,
  pub readonly pleasing: Size = 0,
  pub readonly arrivals: Size = 0,
  pub readonly book: List<Entry> = [],
}
  claim @pleasing < griffins_per_wish
  // She has never counted more griffins than have come.
  claim @granted * 5 + @pleasing <= @arrivals
  // The book has the last 60, newest first, with no number skipped or given twice.
  claim @book.size == min(@arrivals, 60)
  claim every place, entry in @book { entry.number == @arrivals - place }

pub Court is Json

pub fn Court.new(take edition: Text? = none) -> Court { Court { edition } }

// Whether this is the same book, with nothing done to it but adding entries.
pub fn Court.continues(self, earlier: Court) -> Bool {
  @edition == earlier.edition and @arrivals >= earlier.arrivals
}

pub fn Court.wish(self) -> Wish {
  claim result
    == [
      Wish.noble, :red_red_blue_blue, :haunched, :red_red_gold_gold, :winged, :gold_red_gold_red,
      :plump, :red_blue_gold_blue,
    ][@granted % 8]

  Wish.all[@granted % Wish.all.size]
}

pub spec fn Court.pleased_in_all(self) -> Int { @granted * 5 + @pleasing }

// Presents a grown griffin and enters it in the book. Returns whether that granted the wish.
pub fn Court.receive(edit self, adult: Adult) -> Bool {
  spec count = old @pleasing + (if is_wanted(adult, old @wish()) { 1 } else { 0 })

  claim result == (count == 5)
  claim if result { @granted == old @granted + 1 and @pleasing == 0 }
  claim if not result { @granted == old @granted and @pleasing == count }
  claim @has_entered(adult, old self)

  counted_toward = if @wish().is_suited_by(adult) { some(@wish()) } else { none }
  @arrivals += 1
  @book.insert(0, Entry { number: @arrivals, adult, counted_toward })
  @book.truncate(entries_kept)

  if counted_toward is not none { @pleasing += 1 }
  if @pleasing < griffins_per_wish { return false }

  (@granted, @pleasing) = (@granted + 1, 0)
  true
}

// The book has one new entry, which names the wish that stood if that counted it. The older ones
// are as they were.
pub spec fn Court.has_entered(self, adult: Adult, before: Court) -> Bool {
  is_counted = is_wanted(adult, before.wish())
  @arrivals == before.arrivals + 1
    and @book[0].adult == adult
    and @book[0].counted_toward == (if is_counted { some(before.wish()) } else { none })
    and @pleased_in_all() == before.pleased_in_all() + (if is_counted { 1 } else { 0 })
    and every place in 1..@book.size { @book[place] == before.book[place - 1] }
}

// Which of these griffins would be the fifth to suit her present wish, and so grant it.
pub fn Court.fifth_among(self, arrivals: [Arrival]) -> Arrival? {
  suitable = arrivals.filter(arrival => @wish().is_suited_by(arrival.adult))
  suitable.get(griffins_per_wish - 1 - @pleasing)
}

// Presents several in turn. Returns whether that granted a wish.
pub fn Court.receive_all(edit self, adults: [Adult]) -> Bool {
  claim @follows(old self, adults)
  claim result == (@granted > old @granted)

  granted = @granted
  for adult in adults { _ = @receive(adult) }

  @granted > granted
}

// This is the earlier book with each of these griffins entered once, in order. The earlier entries
// are as they were, as far as the last 60 go, and the Queen has lost no count and made none up.
pub spec fn Court.follows(self, earlier: Court, adults: [Adult]) -> Bool {
  @edition == earlier.edition
    and @arrivals == earlier.arrivals + adults.size
    and 0 <= @pleased_in_all() - earlier.pleased_in_all() <= adults.size
    and every place, entry in @book {
      if place < adults.size {
        entry.adult == adults[adults.size - 1 - place]
      } else {
        entry == earlier.book[place - adults.size]
      }
    }
}

// The griffins that were entered after the one with this number, in their order.
pub fn Court.entered_after(self, number: Size) -> List<Adult> {
  require 0 <= @arrivals - number <= @book.size
  claim result.size == @arrivals - number
  claim every place, adult in result { adult == @book[result.size - 1 - place].adult }

  count = @arrivals - number
  List.filled_by(count, place => @book[count - 1 - place].adult)
}
