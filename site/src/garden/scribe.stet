// One tab's part in keeping the Queen's book, which all tabs share. It holds what this tab has done
// until that's saved, and does it again to any newer book that it finds.
import ./adult { Adult }
import ./court { Court, entries_kept }

// `court` is what the tab shows and would save, and `saved` is what it last read or wrote.
// `emptied` is the book that "Start again" emptied here, until it's seen to have gone.
pub type Scribe {
  pub readonly court: Court,
  pub readonly saved: Court,
  unsaved: List<Adult> = [],
  emptied: Court? = none,
}
  claim if @emptied is some(emptied) { @court.edition != emptied.edition }
  // Short of starting again, a save would only add the unsaved griffins to what's saved, once each.
  claim if not @is_emptying() { @court.follows(@saved, @unsaved) }
  // Otherwise it would have none of the emptied book's entries, and all that have come since.
  claim if @emptied is some(emptied) and @is_emptying() {
    @court.arrivals == @saved.arrivals - emptied.arrivals + @unsaved.size
      and every place, entry in @court.book {
        entry.adult
          == if place < @unsaved.size {
            @unsaved[@unsaved.size - 1 - place]
          } else {
            @saved.book[place - @unsaved.size].adult
          }
      }
  }

pub fn Scribe.new(saved: Court) -> Scribe { Scribe { court: saved, saved } }

pub fn Scribe.has_changes(self) -> Bool { @court != @saved }

// Whether a saved book still goes back to the one that was emptied.
fn goes_back_to(saved: Court, emptied: Court) -> Bool {
  saved.continues(emptied) and saved.arrivals - emptied.arrivals < entries_kept
}

spec fn Scribe.is_emptying(self) -> Bool {
  @emptied is some(emptied) and goes_back_to(@saved, emptied)
}

// Takes up the book that's saved now, and enters the griffins that have just arrived. Returns
// whether this tab's griffins have granted a wish that it hadn't yet shown as granted.
pub fn Scribe.update(edit self, saved: Court, arrived: [Adult]) -> Bool {
  claim @saved == saved

  // An unsaved griffin is only dropped when its book has been emptied.
  claim @unsaved == (if saved.continues(old @saved) { old @unsaved + arrived } else { arrived })

  // And "Start again" stands for as long as the emptied book is found saved.
  claim if old @emptied is some(emptied) and goes_back_to(saved, emptied) {
    @emptied == emptied
  } else {
    @emptied is none
  }

  if not saved.continues(@saved) { @unsaved.clear() }
  if @emptied is some(emptied) and not goes_back_to(saved, emptied) { @emptied = none }

  var has_granted = false
  if saved != @saved {
    var court = saved
    if @emptied is some(emptied) {
      court = Court(edition: @court.edition)
      _ = court.receive_all(saved.entered_after(emptied.arrivals))
    }

    has_granted = court.receive_all(@unsaved) and court.granted > @court.granted
    (@court, @saved) = (court, saved)
  }

  @unsaved.extend(arrived)
  @court.receive_all(arrived) or has_granted
}

pub fn Scribe.start_again(edit self, saved: Court, edition: Str) {
  require saved.edition != edition
  claim @court == Court(edition: edition) and @saved == saved and @emptied == saved

  self = Scribe { court: Court(edition: edition), saved, emptied: saved }
}

// This keeps `emptied`, since another tab may be saving the old book at this very moment.
pub fn Scribe.note_saved(edit self) {
  claim @court == old @court and not @has_changes() and @emptied == old @emptied

  @saved = @court
  @unsaved.clear()
}
