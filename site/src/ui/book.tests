// How the book is shown and used. Keeping it is tested in saving.tests.
import test_tabs { BoundingBox, css, open_blank_tab, open_tab, role, wait }
import ../garden/presenting { commissioned, noble, starved, stout }
import ../looking { bands_in_portrait, is_within, open_undrawn_garden }
import ../reading { counting_down, eighteen, entries_in, numbers_in_book, saved_after }

with test_tabs

// ## Its entries

test "the book is empty at first, and lists the oldest flock as it arrives" {
  set_time_limit(5m)
  tab = open_undrawn_garden()
  tab.click("The Queen's book")
  expect tab.is_visible("No griffin has reached the palace yet.")

  wait(20s)
  expect entries_in(tab) == ["5. Quince", "4. Rufus", "3. Marigold", "2. Pippin", "1. Saffron"].map(
    name => "{name} | blue, blue, blue, blue | Noble | No | 216 | 216 | five noble griffins"
  )
  expect tab.texts(css("figcaption")) == ["5. Quince"]

  tab.click("2. Pippin")
  expect tab.texts(css("figcaption")) == ["2. Pippin"]
}

test "once 61 griffins have arrived, the book lists numbers 61 down to 2" {
  tab = open_tab("/")
  tab.store(:local, "court", saved_after(List.filled(61, starved)))
  tab.reload()
  expect numbers_in_book(tab) == counting_down(61, 2)
}

test "the portrait stays with the chosen entry until that drops out, and is then the newest's" {
  set_time_limit(5m)
  tab = open_undrawn_garden(saved_after(List.filled(60, starved)))
  tab.click("The Queen's book")
  tab.click("6. Clove")
  wait(20s)
  expect tab.texts(css("figcaption")) == ["6. Clove"]

  wait(40s)
  newest = tab.texts(css(".row-link"))[0]
  expect newest.starts_with("70. ") and tab.texts(css("figcaption")) == [newest]
}

test "keys alone can open the book, choose an entry and start again" {
  set_time_limit(5m)
  tab = open_undrawn_garden(eighteen())
  tab.press("b")
  for (key, chosen) in [
    ("down", "17. Poppy"), ("end", "1. Fig"), ("down", "1. Fig"), ("up", "2. Fig"),
    ("home", "18. Tansy"),
  ] {
    tab.press(key)
    expect tab.texts(css("figcaption")) == [chosen] and tab.is_focused(role(:button, chosen))
  }

  tab.press("tab")
  expect tab.is_focused("Start again")
  tab.press("enter")
  expect tab.is_focused("Keep it")
  for key in ["tab", "enter"] { tab.press(key) }
  expect entries_in(tab) == []

  tab.press("escape")
  expect tab.count(css("dialog")) == 0
}

// ## On a phone

test "the book fits a phone, where a tap on an entry shows its portrait" {
  set_time_limit(5m)
  motley = Adult { ..noble, bands: [:gold, :grey, :red, :blue] }
  tab = open_undrawn_garden(saved_after(List.filled(58, noble) + [motley, stout]))
  tab.set_frame_rate(10)
  tab.resize(360, 640)
  tab.tap("The Queen's book")
  expect bands_in_portrait(tab, Figure.of_adult(stout), css("#likeness"))
    == [:blue, :blue, :red, :red]

  tab.tap(role(:button, "59. Fig"))
  expect bands_in_portrait(tab, Figure.of_adult(motley), css("#likeness"))
    == [:gold, :gray, :red, :blue]

  wait(1s)
  tab.tap(role(:button, "1. Fig"))
  expect tab.texts(css("figcaption")) == ["1. Fig"]
  expect not tab.overflows_horizontally(css("dialog"))
    and not tab.overflows_horizontally(css(".entries"))
  for part in [css("#likeness"), "Start again", "Back to the garden"] {
    box = tab.bounding_box(part)
    expect box.y >= 0.0 and box.y + box.height <= 640.0 and box.x + box.width <= 360.0
  }
}

test "at 375 by 667, the book opens with the portrait and three whole entries in view" {
  set_time_limit(5m)

  // These have the longest name, build and wish.
  wordy = Adult { ..stout, name: "Marigold", bands: commissioned.bands }
  saved = saved_after(List.filled(5, noble) + List.filled(5, wordy))
  tab = open_blank_tab()
  if each(false, true) { tab.add_touch_screen() }
  tab.resize(375, 667)
  tab.store(:local, "court", saved.replace("red_red_blue_blue", "red_blue_gold_blue"))
  tab.visit("/")
  tab.click("The Queen's book")
  wait(1s)
  expect entries_in(tab)[..3] == [10, 9, 8].map(number => {
    "{number}. Marigold | red, red, blue, blue | All haunches | Yes | 130 | 260 | five banded red, blue, gold, blue"
  })

  (leaflet, list) = (tab.bounding_box(css("dialog")), tab.bounding_box(css(".entries")))
  portrait = tab.bounding_box(css("#likeness"))
  expect is_within(leaflet, BoundingBox { x: 0.0, y: 0.0, width: 375.0, height: 667.0 })
  for part in [portrait, list, tab.bounding_box("Back to the garden")] {
    expect is_within(part, leaflet)
  }

  cells = tab.bounding_boxes(css("dialog td"))[..21]
  for cell in cells {
    expect is_within(cell, list) and cell.y >= portrait.y + portrait.height
    expect cells.count(other => other.overlaps(cell)) == 1

    // Even "Yes" or "130" is this wide, so long as it has its label.
    expect cell.width > 40.0
  }
}
