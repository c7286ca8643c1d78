import ./presenting { commissioned, court_after, noble, starved }

fn names_in(court: Court) -> List<Text> { court.book.map(entry => entry.adult.name).reversed() }

test "an unsaved griffin counts toward the wish that stands when it goes in" {
  var scribe = Scribe(Court())
  for adult in [noble, starved, commissioned] { _ = scribe.enter(adult) }
  expect scribe.court.book.map(entry => entry.counted_toward) == [:noble, none, :noble]

  expect not scribe.catch_up(court_after(List.filled(5, noble)))
  expect scribe.court.book[..3].map(entry => (entry.number, entry.counted_toward))
    == [(8, :red_red_blue_blue), (7, none), (6, none)]
  expect scribe.court.granted == 1 and scribe.court.pleasing == 1
}

test "a wish that unsaved griffins grant is told of once, however often they go in again" {
  var scribe = Scribe(Court())
  for _ in 0..2 { expect not scribe.enter(noble) }
  expect not scribe.catch_up(court_after([noble, noble]))
  expect scribe.catch_up(court_after([noble, noble, noble]))
  expect not scribe.catch_up(court_after([noble, noble, noble, noble]))
}

test "unsaved griffins still count once they've dropped out of the last 60" {
  var scribe = Scribe(Court())
  for adult in List.filled(4, noble) + List.filled(70, starved) {
    _ = scribe.catch_up(Court())
    _ = scribe.enter(adult)
  }

  expect scribe.catch_up(court_after([noble]))
  expect scribe.court == court_after(List.filled(5, noble) + List.filled(70, starved))
}

test "if another tab saves the old book just as it's emptied, only its new griffin stays" {
  var scribe = Scribe(Court())
  scribe.start_again(court_after([starved, starved]), "second")
  scribe.note_saved()
  _ = scribe.catch_up(court_after([starved, starved, noble]))
  expect names_in(scribe.court) == ["Fig"] and scribe.court.edition == "second"
  expect scribe.has_changes()
}

test "once the emptied book has been removed, a book that another tab begins is kept whole" {
  var scribe = Scribe(Court())
  scribe.start_again(court_after([starved, starved]), "second")
  scribe.note_removed()
  _ = scribe.enter(commissioned)
  _ = scribe.catch_up(court_after([noble]))
  expect names_in(scribe.court) == ["Fig", "Poppy"] and scribe.court.edition == "second"
}

type Tab = Int where 0 <= it < 3

type Step =
  | arrive(tab: Tab, is_noble: Bool)
  | look(tab: Tab)
  | start_again(tab: Tab)
  | refuse(is_refusing: Bool)

// A tab only learns of the others' saves at a step of its own, as if it slept in between. The model
// has just the names that are saved, and those that each tab still owes.
test "three tabs keep one book, whichever of their saves are refused" (steps: List<Step>) {
  var scribes = List.filled(3, Scribe(Court())), stored = Court(), is_refusing = false
  var entered = List<Adult>(), owed = List.filled(3, List<Adult>())
  for number, step in steps + [:refuse(false), :look(0), :look(1), :look(2), :look(0), :look(1)] {
    tab = match step {
      :refuse(is_now_refusing) => {
        is_refusing = is_now_refusing
        continue
      }
      :arrive(tab, is_noble) => {
        adult = Adult { ..(if is_noble { noble } else { commissioned }), name: "{number}" }
        _ = scribes[tab].catch_up(stored)
        _ = scribes[tab].enter(adult)
        owed[tab].push(adult)
        tab
      }
      :look(tab) => {
        _ = scribes[tab].catch_up(stored)
        tab
      }
      // What a refused one does to the saved book is up to the page, so game.tests has that.
      :start_again(tab) => {
        is_refusing = false
        scribes[tab].start_again(stored, "{number}")
        (entered, owed) = ([], List.filled(3, List<Adult>()))
        tab
      }
    }

    expect_same(scribes[tab].court, court_after(entered + owed[tab]))
    if scribes[tab].has_changes() and not is_refusing {
      stored = scribes[tab].court
      scribes[tab].note_saved()
      entered.append(replace(edit owed[tab], []))
    }

    expect_same(stored, court_after(entered))
  }

  expect owed.all(adults => adults.is_empty())
  expect scribes.all(scribe => scribe.court == stored and not scribe.has_changes())
}

fn expect_same(court: Court, wanted: Court) {
  expect court.book == wanted.book
  expect court.granted == wanted.granted and court.pleasing == wanted.pleasing
}
