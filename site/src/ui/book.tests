import test_tabs {
  BoundingBox, BrowserTab, becomes_true, css, open_blank_tab, open_tab, role, wait,
}
import ../garden/presenting { commissioned, noble, starved, stout }
import ../looking { bands_in_portrait, open_undrawn_garden, serve_near_watched }
import ../reading {
  counting_down, eighteen, entries_in, first_wish, numbers_in_book, read_book, saved_after,
  standing_in,
}

with test_tabs

test "the book is empty at first, and lists the oldest flock as it arrives" {
  set_time_limit(5m)
  tab = open_undrawn_garden()
  tab.click("The Queen's book")
  expect tab.is_visible("No griffin has reached the palace yet.")

  wait(20s)
  expect entries_in(tab) == ["5. Quince", "4. Rufus", "3. Marigold", "2. Pippin", "1. Saffron"].map(
    name => "{name} | blue, blue, blue, blue | Noble | No | 216 | 216 | five noble griffins"
  )
  expect tab.texts(css("figcaption")) == ["5. Quince"]

  tab.click("2. Pippin")
  expect tab.texts(css("figcaption")) == ["2. Pippin"]
}

test "a reload keeps the book and the Queen's progress, and doesn't congratulate anyone" {
  set_time_limit(5m)
  tab = open_undrawn_garden(eighteen())
  wait(1s)
  expect standing_in(tab) == "five banded red, red, blue, blue: 3, 1 granted"
  expect tab.count(css(".toast")) == 0

  entries = read_book(tab)
  expect [entries[0], entries[1], entries[4], entries[17]] == [
    "18. Tansy | blue, blue, red, red | All haunches | Yes | 130 | 260 | no wish",
    "17. Poppy | red, red, blue, blue | Noble | No | 210 | 216 | five banded red, red, blue, blue",
    "14. Clove | grey, grey, grey, grey | Stunted | No | 0 | 0 | no wish",
    "1. Fig | blue, blue, blue, blue | Noble | No | 210 | 216 | five noble griffins",
  ]

  wait(19s)
  played = read_book(tab)
  expect played[5..] == entries
  expect played[4] == "19. Saffron | blue, blue, blue, blue | Noble | No | 216 | 216 | no wish"

  // The garden starts afresh, so Sorrel is a cub again.
  expect tab.is_visible("A fledgling needs 30 seed to 6 meat.")
  tab.reload()
  expect read_book(tab) == played and tab.is_visible("A cub needs 12 seed to 24 meat.")
  expect standing_in(tab) == "five banded red, red, blue, blue: 3, 1 granted"
}

test "once 61 griffins have arrived, the book lists numbers 61 down to 2" {
  tab = open_tab("/")
  tab.store(:local, "court", saved_after(List.filled(61, starved)))
  tab.reload()
  expect numbers_in_book(tab) == counting_down(61, 2)
}

test "the portrait stays with the chosen entry until that drops out, and is then the newest's" {
  set_time_limit(5m)
  tab = open_undrawn_garden(saved_after(List.filled(60, starved)))
  tab.click("The Queen's book")
  tab.click("6. Clove")
  wait(20s)
  expect tab.texts(css("figcaption")) == ["6. Clove"]

  wait(40s)
  newest = tab.texts(css(".row-link"))[0]
  expect newest.starts_with("70. ") and tab.texts(css("figcaption")) == [newest]
}

test "with nonsense in what's saved, the page opens as on a first visit" {
  set_time_limit(5m)
  tab = open_tab("/")
  good = eighteen()
  nonsense = [
    "",
    "pie",
    "null",
    "[1, 2]",
    `{"granted": 3}`,
    good[..good.size - 9],
    good.replace(`"pleasing":3`, `"pleasing":5`),
    good.replace(`"granted":1`, `"granted":-1`),
    good.replace(`"granted":1`, `"granted":9`),
    good.replace(`"arrivals":18`, `"arrivals":19`),
    good.replace(`"number":7`, `"number":8`),
    good.replace(`"flock":3`, `"flock":4`),
    good.replace(`"grey","grey"]`, `"grey"]`),
    good.replace(`"grey"`, `"green"`),
    good.replace(`"meat":260`, `"meat":9007199254740990`),
  ]

  for text in nonsense {
    tab.store(:local, "court", text)
    tab.reload()
    expect standing_in(tab) == first_wish and read_book(tab) == []
  }
}

test "play goes on if the browser refuses to save, and the book says so" {
  set_time_limit(5m)
  tab = open_undrawn_garden(saved_after([starved]))
  tab.set_storage_full(true)
  wait(20s)
  tab.hide()
  tab.show()
  expect standing_in(tab) == "five banded red, red, blue, blue: 0, 1 granted"
  tab.click("The Queen's book")
  expect entries_in(tab).size == 6 and tab.has_text(css("dialog"), "wouldn't save")

  // The next save that works has all of it.
  tab.set_storage_full(false)
  wait(40s)
  expect not tab.has_text(css("dialog"), "wouldn't save")
  tab.reload()
  expect numbers_in_book(tab) == counting_down(11, 1)
}

// Their flocks arrive together, or by turns.
test "two tabs share one book, and only the one that grants a wish celebrates it" {
  set_time_limit(5m)
  first = open_undrawn_garden()
  wait(each(0ms, 625ms))
  second = open_undrawn_garden()
  wait(19s)
  expect [first, second].count(tab => tab.count(css(".toast")) > 0) == 1
  for tab in [first, second] {
    expect numbers_in_book(tab) == counting_down(10, 1)
    expect standing_in(tab) == "five banded red, red, blue, blue: 0, 1 granted"
  }
}

test "starting again asks first, empties the book for good, and leaves the garden alone" {
  set_time_limit(5m)
  (tab, other) = (open_undrawn_garden(eighteen()), open_undrawn_garden())
  wait(1s)
  tab.click("Pause")
  (entries, watched) = (read_book(tab), tab.texts(css("#inspector")))
  tab.click("The Queen's book")
  tab.click("Start again")
  tab.click("Keep it")
  tab.click("Start again")
  tab.press("escape")
  expect entries_in(tab) == entries and tab.stored(:local, "court") == eighteen()

  tab.click("Start again")
  tab.click("Empty the book")
  expect tab.is_visible("No griffin has reached the palace yet.")
  tab.click("Back to the garden")
  expect standing_in(tab) == first_wish and tab.count(css(".toast")) == 0
  expect tab.texts(css("#inspector"))
    == [watched[0].replace(" It can no longer suit the commission.", "")]
  expect tab.is_visible("Bands: blue")

  wait(250ms)
  expect standing_in(other) == first_wish and read_book(other) == []

  tab.reload()
  expect standing_in(tab) == first_wish and read_book(tab) == []
}

test "keys alone can open the book, choose an entry and start again" {
  set_time_limit(5m)
  tab = open_undrawn_garden(eighteen())
  tab.press("b")
  for (key, chosen) in [
    ("down", "17. Poppy"), ("end", "1. Fig"), ("down", "1. Fig"), ("up", "2. Fig"),
    ("home", "18. Tansy"),
  ] {
    tab.press(key)
    expect tab.texts(css("figcaption")) == [chosen] and tab.is_focused(role(:button, chosen))
  }

  tab.press("tab")
  expect tab.is_focused("Start again")
  tab.press("enter")
  expect tab.is_focused("Keep it")
  for key in ["tab", "enter"] { tab.press(key) }
  expect entries_in(tab) == []

  tab.press("escape")
  expect tab.count(css("dialog")) == 0
}

test "the book fits a phone, where a tap on an entry shows its portrait" {
  set_time_limit(5m)
  motley = Adult { ..noble, bands: [:gold, :grey, :red, :blue] }
  tab = open_undrawn_garden(saved_after(List.filled(58, noble) + [motley, stout]))
  tab.set_frame_rate(10)
  tab.resize(360, 640)
  tab.tap("The Queen's book")
  expect bands_in_portrait(tab, Figure.of_adult(stout), css("#likeness"))
    == [:blue, :blue, :red, :red]

  tab.tap(role(:button, "59. Fig"))
  expect bands_in_portrait(tab, Figure.of_adult(motley), css("#likeness"))
    == [:gold, :gray, :red, :blue]

  wait(1s)
  tab.tap(role(:button, "1. Fig"))
  expect tab.texts(css("figcaption")) == ["1. Fig"]
  expect not tab.overflows_horizontally(css("dialog"))
    and not tab.overflows_horizontally(css(".entries"))
  for part in [css("#likeness"), "Start again", "Back to the garden"] {
    box = tab.bounding_box(part)
    expect box.y >= 0.0 and box.y + box.height <= 640.0 and box.x + box.width <= 360.0
  }
}

// Saffron's seat passes to Caraway, which hatches after 22 seconds. The garden is hurried, so each
// wait is a quarter of its time.
test "the panel follows a griffin that earns red and then blue, while a commission stands" {
  set_time_limit(10m)
  tab = open_undrawn_garden()
  expect tab.texts(css(".prospect")) == []

  tab.store(:local, "court", eighteen())
  for _ in 0..10 { tab.press("n") }
  tab.type("The kitchen's menu", "Nothing at all")
  tab.press("h")
  wait(5s)
  serve_near_watched(tab, "Venison", 12)
  wait(9s)
  expect tab.texts(css("#inspector h2")) == ["Caraway"] and tab.is_visible("No bands yet.")
  expect tab.is_visible("0 of 27") and tab.is_visible("78 of 81")

  wait(1s)
  expect tab.is_visible("A cub needs 12 seed to 24 meat.") and tab.is_visible("Bands: red")
  expect tab.texts(css(".prospect")) == ["For the commission, it needs red next."]

  serve_near_watched(tab, "Millet", 12)
  wait(9s)
  expect tab.is_visible("A fledgling needs 30 seed to 6 meat.")
    and tab.is_visible("Bands: red, blue")
  expect tab.texts(css(".prospect")) == ["It can no longer suit the commission."]
}

fn is_within(inner: BoundingBox, outer: BoundingBox) -> Bool {
  outer.x <= inner.x
    and inner.x + inner.width <= outer.x + outer.width
    and outer.y <= inner.y
    and inner.y + inner.height <= outer.y + outer.height
}

// The kitchen is shut, so some griffins get the panel's longest words, about being hungry.
test "at 1280 by 800, the panel shows each griffin's build under each commission" {
  set_time_limit(10m)
  has_touch = each(false, true)
  tab = open_undrawn_garden(has_touch: has_touch)
  tab.resize(1280, 800)
  tab.type("The kitchen's menu", "Nothing at all")
  wait(9s)
  tab.click("Pause")
  expect not tab.overflows_horizontally(css("aside"))

  // The panel's padding mustn't make it scroll either.
  room = BoundingBox {
    x: 0.0,
    y: 0.0,
    width: 1280.0,
    height: if has_touch { 792.0 } else { 786.0 },
  }

  for granted in [1, 3, 5, 7] {
    saved = saved_after(List.filled(35, noble))
    tab.store(:local, "court", saved.replace(`"granted":1`, "\"granted\":{granted}"))
    expect becomes_true(2s, () => tab.is_visible("{granted} granted"))
    for _ in 0..20 {
      tab.press("n")
      expect tab.count(css(".prospect")) == 1
      expect is_within(tab.bounding_box(css("#inspector dl > :last-child")), room)
    }
  }
}

test "at 375 by 667, the book opens with the portrait and three whole entries in view" {
  set_time_limit(5m)

  // These have the longest name, build and wish.
  wordy = Adult { ..stout, name: "Marigold", bands: commissioned.bands }
  saved = saved_after(List.filled(5, noble) + List.filled(5, wordy))
  tab = open_blank_tab()
  if each(false, true) { tab.add_touch_screen() }
  tab.resize(375, 667)
  tab.store(:local, "court", saved.replace("red_red_blue_blue", "red_blue_gold_blue"))
  tab.visit("/")
  tab.click("The Queen's book")
  wait(1s)
  expect entries_in(tab)[..3] == [10, 9, 8].map(number => {
    "{number}. Marigold | red, red, blue, blue | All haunches | Yes | 130 | 260 | five banded red, blue, gold, blue"
  })

  (leaflet, list) = (tab.bounding_box(css("dialog")), tab.bounding_box(css(".entries")))
  portrait = tab.bounding_box(css("#likeness"))
  expect is_within(leaflet, BoundingBox { x: 0.0, y: 0.0, width: 375.0, height: 667.0 })
  for part in [portrait, list, tab.bounding_box("Back to the garden")] {
    expect is_within(part, leaflet)
  }

  cells = tab.bounding_boxes(css("dialog td"))[..21]
  for cell in cells {
    expect is_within(cell, list) and cell.y >= portrait.y + portrait.height
    expect cells.count(other => other.overlaps(cell)) == 1

    // Even "Yes" or "130" is this wide, so long as it has its label.
    expect cell.width > 40.0
  }
}
