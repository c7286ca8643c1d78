// Saving the book, and sharing it between tabs.
import test_tabs { BrowserTab, css, open_blank_tab, open_tab, wait }
import ../garden/adult { Adult }
import ../garden/presenting { commissioned, court_after, noble, starved }
import ../garden/world { World }
import ../looking { has_fireworks, open_undrawn_garden }
import ../reading {
  counting_down, eighteen, entries_in, first_wish, numbers_in_book, read_book, saved_after,
  standing_in,
}

with test_tabs

// The first five to arrive in any garden, newest first.
const first_flock: List<Text> = ["Quince", "Rufus", "Marigold", "Pippin", "Saffron"]

fn entries_of_first_flock(last_number: Int, wish: Str) -> List<Text> {
  List.filled_by(5, place => {
    "{last_number - place}. {first_flock[place]} | blue, blue, blue, blue | Noble | No | 216 | 216 | {wish}"
  })
}

// This is in a browser of its own, so no other tab hears of it.
fn open_elsewhere(saved: Str?) -> BrowserTab {
  tab = open_blank_tab(browser: "elsewhere")
  tab.store(:local, "court", saved)
  tab.visit("/")
  tab
}

fn start_again_in(tab: BrowserTab) {
  for button in ["The Queen's book", "Start again", "Empty the book", "Back to the garden"] {
    tab.click(button)
  }
}

// What another tab would save, if it started again from this.
fn after_starting_again(saved: Str?) -> Text {
  other = open_elsewhere(saved)
  start_again_in(other)
  emptied = other.stored(:local, "court") else panic("it saved nothing")
  other.close()
  emptied
}

// ## Opening a saved book

test "a reload keeps the book and the Queen's progress, and doesn't congratulate anyone" {
  set_time_limit(5m)
  tab = open_undrawn_garden(eighteen())
  wait(1s)
  expect standing_in(tab) == "five banded red, red, blue, blue: 3, 1 granted"
  expect tab.count(css(".toast")) == 0

  entries = read_book(tab)
  expect [entries[0], entries[1], entries[4], entries[17]] == [
    "18. Tansy | blue, blue, red, red | All haunches | Yes | 130 | 260 | no wish",
    "17. Poppy | red, red, blue, blue | Noble | No | 210 | 216 | five banded red, red, blue, blue",
    "14. Clove | grey, grey, grey, grey | Stunted | No | 0 | 0 | no wish",
    "1. Fig | blue, blue, blue, blue | Noble | No | 210 | 216 | five noble griffins",
  ]

  wait(19s)
  played = read_book(tab)
  expect played[5..] == entries
  expect played[4] == "19. Saffron | blue, blue, blue, blue | Noble | No | 216 | 216 | no wish"

  // The garden starts afresh, so Sorrel is a cub again.
  expect tab.is_visible("A fledgling needs 30 seed to 6 meat.")
  tab.reload()
  expect read_book(tab) == played and tab.is_visible("A cub needs 12 seed to 24 meat.")
  expect standing_in(tab) == "five banded red, red, blue, blue: 3, 1 granted"
}

test "a book that was saved before there were editions still opens" {
  set_time_limit(5m)
  tab = open_elsewhere(
    `{"granted":0,"pleasing":1,"arrivals":1,"book":[{"number":1,"adult":{"name":"Fig","flock":3,"bands":["blue","blue","blue","blue"],"eaten":{"seed":210,"meat":216}},"counted_toward":"noble"}]}`
  )
  expect read_book(tab)
    == ["1. Fig | blue, blue, blue, blue | Noble | No | 210 | 216 | five noble griffins"]
  expect standing_in(tab) == "five noble griffins: 1, 0 granted"
}

test "with nonsense in what's saved, the page opens as on a first visit" {
  set_time_limit(5m)
  tab = open_tab("/")
  good = eighteen()
  nonsense = [
    "",
    "pie",
    "null",
    "[1, 2]",
    `{"granted": 3}`,
    good[..good.size - 9],
    good.replace(`"pleasing":3`, `"pleasing":5`),
    good.replace(`"granted":1`, `"granted":-1`),
    good.replace(`"granted":1`, `"granted":9`),
    good.replace(`"arrivals":18`, `"arrivals":19`),
    good.replace(`"number":7`, `"number":8`),
    good.replace(`"flock":3`, `"flock":4`),
    good.replace(`"grey","grey"]`, `"grey"]`),
    good.replace(`"grey"`, `"green"`),
    good.replace(`"meat":260`, `"meat":9007199254740990`),
  ]

  for text in nonsense {
    tab.store(:local, "court", text)
    tab.reload()
    expect standing_in(tab) == first_wish and read_book(tab) == []
  }
}

// ## Two tabs, and starting again

// Their flocks arrive together, or by turns.
test "two tabs share one book, and only the one that grants a wish celebrates it" {
  set_time_limit(5m)
  first = open_undrawn_garden()
  wait(each(0ms, 625ms))
  second = open_undrawn_garden()
  wait(19s)
  expect [first, second].count(tab => tab.count(css(".toast")) > 0) == 1
  for tab in [first, second] {
    expect numbers_in_book(tab) == counting_down(10, 1)
    expect standing_in(tab) == "five banded red, red, blue, blue: 0, 1 granted"
  }
}

test "starting again asks first, empties the book for good, and leaves the garden alone" {
  set_time_limit(5m)
  (tab, other) = (open_undrawn_garden(eighteen()), open_undrawn_garden())
  wait(1s)
  tab.click("Pause")
  (entries, watched) = (read_book(tab), tab.texts(css("#inspector")))
  tab.click("The Queen's book")
  tab.click("Start again")
  tab.click("Keep it")
  tab.click("Start again")
  tab.press("escape")
  expect entries_in(tab) == entries and tab.stored(:local, "court") == eighteen()

  tab.click("Start again")
  tab.click("Empty the book")
  expect tab.is_visible("No griffin has reached the palace yet.")
  tab.click("Back to the garden")
  expect standing_in(tab) == first_wish and tab.count(css(".toast")) == 0
  expect tab.texts(css("#inspector"))
    == [watched[0].replace(" It can no longer suit the commission.", "")]
  expect tab.is_visible("Bands: blue")

  wait(250ms)
  expect standing_in(other) == first_wish and read_book(other) == []

  tab.reload()
  expect standing_in(tab) == first_wish and read_book(tab) == []
}

// ## A tab that has missed some saves

test "a tab that slept while the book grew shows it on waking, and adds to it" {
  set_time_limit(10m)
  other = open_elsewhere(eighteen())
  entries = read_book(other)
  other.close()

  tab = open_undrawn_garden(saved_after([noble, noble]))
  tab.hide()
  tab.store(:local, "court", eighteen(), is_heard: false)
  tab.show()
  wait(1s)
  expect read_book(tab) == entries and entries.size == 18 and tab.count(css(".toast")) == 0
  expect standing_in(tab) == "five banded red, red, blue, blue: 3, 1 granted"

  wait(19s)
  for _ in 0..2 {
    expect read_book(tab) == entries_of_first_flock(23, "no wish") + entries
    expect standing_in(tab) == "five banded red, red, blue, blue: 3, 1 granted"
    tab.reload()
  }
}

test "a tab that slept while another started again doesn't bring the book back" {
  set_time_limit(10m)
  emptied = after_starting_again(eighteen())
  tab = open_undrawn_garden(eighteen())
  tab.hide()
  tab.store(:local, "court", emptied, is_heard: false)
  tab.show()
  expect read_book(tab) == [] and standing_in(tab) == first_wish

  wait(20s)
  expect read_book(tab) == entries_of_first_flock(5, "five noble griffins")
  expect standing_in(tab) == "five banded red, red, blue, blue: 0, 1 granted"
}

// ## Every way of missing a save

fn court_in(saved: Str?) -> Court { json.decode<Court>(saved else return Court()) }

// The first five to arrive in any garden, in their order.
fn first_arrivals() -> List<Adult> {
  var garden = World.under_way()
  garden.run(20)
  garden.arrivals.map(arrival => arrival.adult)
}

// The page shows this book and this progress, and has saved them.
fn expect_court(tab: BrowserTab, court: Court) {
  stored = court_in(tab.stored(:local, "court"))
  expect (stored.book, stored.granted, stored.pleasing)
    == (court.book, court.granted, court.pleasing)
  expect standing_in(tab) == "{court.wish().wording}: {court.pleasing}, {court.granted} granted"
  tab.click("The Queen's book")
  expect tab.texts(css(".row-link"))
    == court.book.map(entry => "{entry.number}. {entry.adult.name}")
  expect not tab.has_text(css("dialog"), "wouldn't save")
  tab.click("Back to the garden")
}

// What other tabs may do to the book.
table Change      | starts_again: Bool | entries: Int {
  grows           | false              | 3
  outgrows_sixty  | false              | 61
  is_emptied      | true               | 0
  is_filled_again | true               | 19
}

fn after_change(change: Change, saved: Str?) -> Court {
  begun = if change.starts_again { court_in(after_starting_again(saved)) } else { court_in(saved) }
  court_after(List.filled(change.entries, commissioned), from: begun)
}

test "whatever a tab has missed, its griffins go in after all that's saved, and change none of it" {
  set_time_limit(20m)
  known = each(none, some(eighteen()))
  tab = open_undrawn_garden()
  for change in Change.all {
    newest = after_change(change, known)
    for is_woken in [true, false] {
      tab.store(:local, "court", known)
      tab.reload()
      if is_woken { tab.hide() }
      tab.store(:local, "court", json.encode(newest), is_heard: false)
      if is_woken {
        tab.show()
        expect_court(tab, newest)
      }

      tab.press("h")
      wait(5s)
      expected = court_after(first_arrivals(), from: newest)
      expect_court(tab, expected)
      expect tab.count(css(".toast")) == expected.granted - newest.granted
    }
  }
}

// ## Saves that were refused

fn has_warning(tab: BrowserTab) -> Bool {
  tab.click("The Queen's book")
  is_warned = tab.has_text(css("dialog"), "wouldn't save")
  tab.click("Back to the garden")
  is_warned
}

// It's a first visit, paused after five griffins have arrived. The browser would now save again.
fn open_with_five_unsaved() -> BrowserTab {
  tab = open_undrawn_garden()
  tab.set_storage_full(true)
  wait(20s)
  tab.click("Pause")
  expect numbers_in_book(tab) == counting_down(5, 1) and has_warning(tab)
  tab.set_storage_full(false)
  tab
}

test "play goes on if the browser refuses to save, and the book says so" {
  set_time_limit(5m)
  tab = open_undrawn_garden(saved_after([starved]))
  tab.set_storage_full(true)
  wait(20s)
  tab.hide()
  tab.show()
  expect standing_in(tab) == "five banded red, red, blue, blue: 0, 1 granted"
  tab.click("The Queen's book")
  expect entries_in(tab).size == 6 and tab.has_text(css("dialog"), "wouldn't save")

  // The next save that works has all of it.
  tab.set_storage_full(false)
  wait(40s)
  expect not tab.has_text(css("dialog"), "wouldn't save")
  tab.reload()
  expect numbers_in_book(tab) == counting_down(11, 1)
}

test "entries that couldn't be saved go in after those that another tab saves" {
  set_time_limit(10m)
  first = open_with_five_unsaved()
  second = open_undrawn_garden()
  wait(20s)
  for _ in 0..2 {
    for tab in [first, second] {
      expect read_book(tab)
        == entries_of_first_flock(10, "no wish") + entries_of_first_flock(5, "five noble griffins")
      expect standing_in(tab) == "five banded red, red, blue, blue: 0, 1 granted"
      expect not has_warning(tab)
      tab.reload()
    }
  }
}

test "starting again empties another tab's unsaved entries, though the saved book was empty" {
  set_time_limit(10m)
  first = open_with_five_unsaved()
  second = open_undrawn_garden()
  start_again_in(second)
  wait(250ms)
  expect read_book(first) == [] and standing_in(first) == first_wish and not has_warning(first)

  wait(20s)
  for tab in [first, second] {
    expect read_book(tab) == entries_of_first_flock(5, "five noble griffins")
  }
}

test "what Start again has emptied stays away after a reload, even if the browser won't save" {
  set_time_limit(5m)
  tab = open_elsewhere(eighteen())
  tab.set_storage_full(true)
  start_again_in(tab)
  expect read_book(tab) == []
  tab.reload()
  expect read_book(tab) == [] and standing_in(tab) == first_wish
}

test "two tabs with unsaved entries take turns to save them, when both hear of a third's" {
  set_time_limit(10m)
  tabs = [open_undrawn_garden(), open_undrawn_garden()]
  for tab in tabs {
    tab.set_storage_full(true)
    tab.press("h")
  }

  wait(5s)
  for tab in tabs {
    tab.press("p")
    tab.set_storage_full(false)
  }

  third = open_blank_tab()
  third.store(:local, "court", saved_after([starved]))
  var sizes = Set<Int>()
  for _ in 0..10 {
    wait(150ms)
    sizes.add(court_in(third.stored(:local, "court")).arrivals)
  }

  // If both had saved at once, there would have been no book of six.
  expect sizes == Set.of([1, 6, 11])
  expected = court_after([starved] + first_arrivals() + first_arrivals())
  for tab in tabs { expect_court(tab, expected) }
}

test "clearing the site's data empties the book, unsaved entries and all" {
  set_time_limit(5m)
  tab = open_undrawn_garden(saved_after([noble, noble]))
  tab.set_storage_full(true)
  wait(20s)
  tab.click("Pause")
  expect numbers_in_book(tab) == counting_down(7, 1) and has_warning(tab)

  tab.set_storage_full(false)
  tab.store(:local, "court", none)
  wait(1s)
  expect read_book(tab) == [] and standing_in(tab) == first_wish and not has_warning(tab)
}

test "a tab that's hidden and shown saves its unsaved entries, with no other tab open" {
  set_time_limit(5m)
  tab = open_with_five_unsaved()
  tab.hide()
  tab.show()
  wait(1s)
  expect not has_warning(tab)
  tab.reload()
  expect numbers_in_book(tab) == counting_down(5, 1) and tab.is_visible("1 granted")
}

// How a tab comes to find that the saved book has changed.
type News = heard | on_waking | at_next_griffin

// Two of the flock arrive while the browser refuses to save, and three once other tabs have saved.
test "whatever was refused, each griffin is entered once, unless the player has started again since" {
  set_time_limit(20m)
  (known, is_emptied_here) = (each(none, some(eighteen())), each(false, true))
  (tab, flock) = (open_undrawn_garden(), first_arrivals())
  for change in Change.all {
    for news in News.all {
      tab.store(:local, "court", known)
      tab.reload()
      tab.set_storage_full(true)
      if is_emptied_here { start_again_in(tab) }
      kept = if is_emptied_here { Court() } else { court_in(known) }
      tab.press("h")
      wait(4s)
      tab.press("h")
      wait(250ms)
      tab.press("p")
      expect numbers_in_book(tab) == counting_down(kept.arrivals + 2, 1) and has_warning(tab)

      tab.set_storage_full(false)
      newest = after_change(change, tab.stored(:local, "court"))
      if news == :on_waking { tab.hide() }
      tab.store(:local, "court", json.encode(newest), is_heard: news == :heard)
      if news == :on_waking { tab.show() }

      others = List.filled(change.entries, commissioned)
      expected = if change.starts_again {
        newest
      } else {
        court_after(others + flock[..2], from: kept)
      }

      if news != :at_next_griffin {
        wait(1s)
        expect_court(tab, expected)
      }

      tab.press("p")
      wait(1s)
      expect_court(tab, court_after(flock[2..], from: expected))
    }
  }
}

// ## Which tab celebrates

test "a wish that's granted as unsaved entries go in is celebrated there" {
  set_time_limit(10m)

  // Nobles don't suit the last commission, but they do suit the wish that follows it.
  seven_granted = saved_after(List.filled(40, starved)).replace(`"granted":0`, `"granted":7`)
  tab = open_undrawn_garden(seven_granted)
  tab.set_storage_full(true)
  wait(16500ms)
  expect not has_fireworks(tab)
  wait(2700ms)
  expect tab.count(css(".toast")) == 0

  tab.set_storage_full(false)
  tab.store(:local, "court", seven_granted.replace(`"granted":7`, `"granted":8`))
  expect has_fireworks(tab)
  wait(1s)
  expect tab.is_visible("The Queen is delighted. Now she wants five banded red, red, blue, blue.")
  expect tab.count(css(".toast")) == 1 and tab.is_visible("9 granted")
}

test "a wish that another tab has granted shows here, with no fireworks and no notice" {
  set_time_limit(10m)
  tab = open_undrawn_garden()
  tab.store(:local, "court", eighteen())
  expect not has_fireworks(tab) and tab.count(css(".toast")) == 0
  expect standing_in(tab) == "five banded red, red, blue, blue: 3, 1 granted"
}

// The first griffin of the flock arrives after 16 seconds, and the fifth before 17.
test "a tab that has missed a save has fireworks by either count, and a notice by the saved one" {
  set_time_limit(10m)
  (known, missed, notices) = each((4, 5, 0), (0, 4, 1), (4, 4, 1))
  tab = open_undrawn_garden(saved_after(List.filled(known, noble)))
  tab.store(:local, "court", saved_after([starved] + List.filled(missed, noble)), is_heard: false)
  wait(16s)
  expect has_fireworks(tab) and tab.count(css(".toast")) == notices
  expect tab.is_visible("1 granted")
}
