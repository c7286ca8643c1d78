// One tab's part in keeping the Queen's book, which all tabs share. It holds what this tab has done
// until that's saved, and does it again to any newer book that it finds.
import ./adult { Adult }
import ./court { Court, entries_kept }

// `court` is what the tab shows and would save, and `saved` is what it last read or wrote.
// `emptied` is the book that "Start again" emptied here, until it's seen to have gone.
pub type Scribe {
  pub readonly court: Court,
  pub readonly saved: Court,
  unsaved: List<Adult> = [],
  emptied: Court? = none,
}
  claim if @emptied is some(emptied) { @court.edition != emptied.edition }
  // Short of starting again, a save would only add the unsaved griffins to what's saved, once each.
  claim if not @is_emptying() { @court.follows(@saved, @unsaved) }
  // Otherwise it would have none of the emptied book's entries, and all that have come since.
  claim if @emptied is some(emptied) and @is_emptying() {
    @court.arrivals == @saved.arrivals - emptied.arrivals + @unsaved.size
      and every place, entry in @court.book {
        entry.adult
          == if place < @unsaved.size {
            @unsaved[@unsaved.size - 1 - place]
          } else {
            @saved.book[place - @unsaved.size].adult
          }
      }
  }

pub fn Scribe.new(saved: Court) -> Scribe { Scribe { court: saved, saved } }

pub fn Scribe.has_changes(self) -> Bool { @court != @saved }

// Whether a saved book still goes back to the one that was emptied.
fn goes_back_to(saved: Court, emptied: Court) -> Bool {
  saved.continues(emptied) and saved.arrivals - emptied.arrivals < entries_kept
}

spec fn Scribe.is_emptying(self) -> Bool {
  @emptied is some(emptied) and goes_back_to(@saved, emptied)
}

// Takes up the book that's saved now, and does this tab's unsaved changes again on top of it.
// Returns whether its griffins then grant a wish that it hadn't yet shown as granted.
pub fn Scribe.catch_up(edit self, saved: Court) -> Bool {
  claim @saved == saved

  // An unsaved griffin is only dropped when its book has been emptied.
  claim if saved.continues(old @saved) { @unsaved == old @unsaved } else { @unsaved.is_empty() }

  // And "Start again" stands for as long as the emptied book is found saved.
  claim if old @emptied is some(emptied) and goes_back_to(saved, emptied) {
    @emptied == emptied
  } else {
    @emptied is none
  }

  if not saved.continues(@saved) { @unsaved.clear() }
  if @emptied is some(emptied) and not goes_back_to(saved, emptied) { @emptied = none }
  if saved == @saved { return false }

  granted_before = @court.granted
  @saved = saved
  @court = if @emptied is some(emptied) {
    empty_again(saved, emptied, @court.edition)
  } else {
    saved
  }

  @court.receive_all(@unsaved) and @court.granted > granted_before
}

// Another tab has added to the emptied book, so this edition starts with just what it added.
fn empty_again(saved: Court, emptied: Court, take edition: Text?) -> Court {
  var court = Court(edition: edition)
  _ = court.receive_all(saved.entered_after(emptied.arrivals))
  court
}

// Enters a griffin that has just reached the palace. Returns whether that granted the wish.
pub fn Scribe.enter(edit self, adult: Adult) -> Bool {
  claim @court.has_entered(adult, old @court) and result == (@court.granted > old @court.granted)
  claim @unsaved == old @unsaved + [adult] and @saved == old @saved and @emptied == old @emptied

  @unsaved.push(adult)
  @court.receive(adult)
}

pub fn Scribe.start_again(edit self, saved: Court, edition: Str) {
  require saved.edition != edition
  claim @court == Court(edition: edition) and @saved == saved and @emptied == saved

  self = Scribe { court: Court(edition: edition), saved, emptied: saved }
}

// This keeps `emptied`, since another tab may be saving the old book at this very moment.
pub fn Scribe.note_saved(edit self) {
  claim @court == old @court and not @has_changes() and @emptied == old @emptied

  @saved = @court
  @unsaved.clear()
}

// The browser wouldn't save the new edition, but has removed the old one. That leaves the blank
// book of a first visit saved, so this is now the one that "Start again" has to replace.
pub fn Scribe.note_removed(edit self) {
  require @court.arrivals == 0 and @court.edition is not none
  claim @court == old @court and @saved == Court() and @emptied == Court()

  self = Scribe { court: @court, saved: Court(), emptied: Court() }
}
