// The keys that work in a leaflet are tested in commands.tests.
import test_tabs { BrowserTab, becomes_true, css, open_tab, wait }
import ../looking { open_busy_garden, open_undrawn_garden }
import ../reading { eighteen, pace_in }

with test_tabs

pub const titles: List<Text> = ["How to play", "The Queen's book", "Accounts"]

// ## Where a leaflet opens

fn is_in_view(tab: BrowserTab, target: Str) -> Bool {
  (box, leaflet) = (tab.bounding_box(target), tab.bounding_box(css("dialog")))
  leaflet.y <= box.y and box.y + min(box.height, 40.0) <= leaflet.y + leaflet.height
}

fn is_at_start_of_help(tab: BrowserTab) -> Bool {
  is_in_view(tab, css("dialog h2")) and is_in_view(tab, css("dialog h2 + p"))
}

test "the help opens at its title every time, and keys scroll it to its end" {
  set_time_limit(5m)
  tab = open_tab("/")
  for (width, height) in [(375, 667), (1280, 800), (1366, 768)] {
    tab.resize(width, height)
    for key in ["end", "pagedown", "down"] {
      if key == "end" { tab.click("How to play") } else { tab.press("?") }
      expect is_at_start_of_help(tab) and not is_in_view(tab, "Back to the garden")

      for _ in 0..(if key == "down" { 30 } else { 3 }) { tab.press(key) }
      expect becomes_true(2s, () => is_in_view(tab, "Back to the garden"))
      tab.press("escape")
    }
  }
}

// The book is for choosing from, so it opens with the focus on its list instead.
test "each leaflet that's for reading opens at its title, on a screen of any shape" {
  set_time_limit(10m)
  tab = open_tab("/")
  leaflet = each("Accounts", "How to play")
  for width in [320, 568, 844, 1280] {
    for height in [260, 320, 390, 568, 800] {
      tab.resize(width, height)
      tab.click(leaflet)
      expect is_in_view(tab, css("dialog h2"))
      tab.press("escape")
    }
  }
}

// ## Its width, and the notices

test "on a phone, a notice keeps clear of the book's buttons, and goes back when it's closed" {
  set_time_limit(5m)
  tab = open_undrawn_garden()
  tab.resize(375, 667)
  tab.click("The Queen's book")
  wait(18s)
  over_book = tab.bounding_box(css(".toast"))
  expect over_book.y < 20.0 and not over_book.overlaps(tab.bounding_box("Back to the garden"))

  tab.click("Back to the garden")
  over_garden = tab.bounding_box(css(".toast"))
  expect over_garden.y > 667.0 / 2.0 and over_garden.x < 20.0
}

test "only a book that has entries is wider than the other leaflets, or moves the notices" {
  set_time_limit(5m)
  tab = open_busy_garden()
  tab.resize(1280, 800)
  for saved in [none, some(eighteen())] {
    tab.store(:local, "court", saved)
    for leaflet in titles {
      tab.press("u")
      tab.click(leaflet)
      wait(500ms)
      has_entries = leaflet == "The Queen's book" and saved is not none
      expect tab.bounding_box(css("dialog")).width == (if has_entries { 864.0 } else { 608.0 })
      expect (tab.bounding_box(css(".toasts")).x > 640.0) == has_entries
      tab.press("escape")
    }
  }
}

// ## The garden behind it

test "opening and closing a leaflet leaves the pace as it was" {
  tab = open_tab("/")
  for key in ["p", "h", "h"] {
    tab.press(key)
    pace = pace_in(tab)
    for leaflet in titles {
      tab.click(leaflet)
      expect pace_in(tab) == pace
      tab.press("escape")
      expect pace_in(tab) == pace
    }
  }
}
