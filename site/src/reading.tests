// Helpers for the tests that save a book, or read what the page says.
import json
import test_tabs { BrowserTab, css }
import ./garden/adult { Adult }
import ./garden/presenting { commissioned, court_after, noble, starved, stout }
import ./rules/food { Food }

// ## The book

pub fn saved_after(adults: [Adult]) -> Text { json.encode(court_after(adults)) }

// One wish is granted, three griffins count toward the commission, and there are 18 entries.
pub fn eighteen() -> Text {
  saved_after(
    List.filled(5, noble) + List.filled(9, starved) + List.filled(3, commissioned) + [stout]
  )
}

// Each entry's cells, with a bar between them.
pub fn entries_in(tab: BrowserTab) -> List<Text> {
  tab.texts(css("dialog td")).chunks(7).map(cells => cells.join(" | "))
}

// What the Queen wants, how many have pleased her, and how many wishes are granted.
pub fn standing_in(tab: BrowserTab) -> Text {
  "{tab.texts(css("#wishes b"))[0]}: {tab.value(css("#wishes progress"))}, {tab.texts(css("#wishes span"))[0]}"
}

pub const first_wish = "five noble griffins: 0, 0 granted"

pub fn read_book(tab: BrowserTab) -> List<Text> {
  tab.click("The Queen's book")
  entries = entries_in(tab)
  tab.click("Back to the garden")
  entries
}

pub fn numbers_in_book(tab: BrowserTab) -> List<Int> {
  read_book(tab).filter_map(entry => entry.cut('.').0.to_int())
}

pub fn counting_down(from: Int, to: Int) -> List<Int> {
  List.filled_by(from - to + 1, k => from - k)
}

// ## The accounts

pub data Ledger { in_dishes: Food, in_griffins: Food, flown: Food, cleared: Food, served: Food }

pub fn units(seed: Size, meat: Size) -> Food { Food { seed, meat } }

pub fn read_accounts(tab: BrowserTab) -> Ledger {
  tab.click("Accounts")
  cells = tab.texts(css("td"))
  tab.click("Back to the garden")
  Ledger {
    in_dishes: food_in_row("In dishes", cells),
    in_griffins: food_in_row("In griffins", cells),
    flown: food_in_row("Flown to the palace", cells),
    cleared: food_in_row("Cleared away", cells),
    served: food_in_row("Served in all", cells),
  }
}

fn food_in_row(title: Str, cells: [Text]) -> Food {
  row = cells.chunks(3).first_where(row => row[0] == title) else panic("a row is missing")
  numbers = row[1..].map(cell => cell.replace(",", "").to_int() else panic("a cell isn't a number"))
  units(numbers[0], numbers[1])
}

// ## The panel and the toolbar

pub fn watched_in(tab: BrowserTab) -> Text { tab.texts(css("#inspector h2"))[0] }

// Whether the garden is paused, and whether it's hurried.
pub fn pace_in(tab: BrowserTab) -> List<Bool> {
  ["Pause", "Hurry"].map(
    label => tab.attribute(css(".toolbar [aria-label={label}]"), "aria-pressed") == "true"
  )
}
