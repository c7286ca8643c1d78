import shading { vec2 }
import test_tabs { BrowserTab, css, open_tab, role, wait }
import ../looking {
  garden, hue_at, open_busy_garden, open_garden, open_undrawn_garden, redraw, serve_near_watched,
  tap,
}
import ../reading { Ledger, eighteen, pace_in, read_accounts, units, watched_in }

with test_tabs

// ## What the keys do

test "keys pick a dish, change the watched griffin and open the help" {
  tab = open_tab("/")
  for key in ["d", "a", "a", "n"] { tab.press(key) }
  expect tab.texts(css(".tray [aria-pressed=true]")) == ["Stew"]
  expect tab.texts(css("#inspector h2")) == ["Juniper"]

  tab.press("?")
  expect tab.is_visible("Watch the next griffin")
  for topic in [
    "earns a band", "commissions", "Queen’s book", "bites are left", "strands", "Undo puts back",
  ] {
    expect tab.has_text(css("dialog"), topic)
  }

  tab.click("Back to the garden")
  expect not tab.is_visible("Watch the next griffin")
}

test "keys pause and hurry, and the arrows go round the griffins both ways" {
  tab = open_tab("/")
  tab.press("p")
  expect tab.attribute("Pause", "aria-pressed") == "true"
  tab.press("h")
  expect tab.attribute("Pause", "aria-pressed") == "false"
  expect tab.attribute("Hurry", "aria-pressed") == "true"

  for _ in 0..11 { tab.click("Previous griffin") }
  expect tab.texts(css("#inspector h2")) == ["Fig"]
  tab.click("Next griffin")
  expect tab.texts(css("#inspector h2")) == ["Saffron"]
}

test "after ordering a menu, N watches the next griffin and leaves the menu" {
  set_time_limit(5m)
  tab = open_garden()
  tab.type("The kitchen's menu", "Nothing but pie")
  tab.focus("The kitchen's menu")
  tab.press("n")
  expect tab.is_visible("The cook serves only pie.") and watched_in(tab) == "Juniper"
}

// There are fewer than 24 controls, so Tab goes round them all, and any that's added later.
test "the keys work whichever control has the focus, and none changes the menu" {
  set_time_limit(5m)
  tab = open_tab("/")
  var has_met_the_menu = false
  for _ in 0..24 {
    tab.press("tab")
    if tab.is_focused("The kitchen's menu") { has_met_the_menu = true }
    for (key, lit) in [("a", "Sausage"), ("d", "Venison"), ("h", "Hurry"), ("p", "Pause")] {
      tab.press(key)
      expect tab.attribute(lit, "aria-pressed") == "true"
    }

    before = watched_in(tab)
    tab.press("n")
    expect watched_in(tab) != before and tab.value("The kitchen's menu") == "whim"
  }

  expect has_met_the_menu
}

test "the keys still work when Undo is disabled while it has the focus" {
  set_time_limit(5m)
  tab = open_undrawn_garden()
  serve_near_watched(tab, "Pie", 1)
  tab.click("Clear")
  tab.click("Undo")
  expect tab.is_disabled("Undo")
  tab.press("p")
  expect tab.attribute("Pause", "aria-pressed") == "true"
}

test "A stops at millet, and P after H resumes at the ordinary pace" {
  tab = open_tab("/")
  for _ in 0..10 { tab.press("a") }
  expect tab.texts(css(".tray [aria-pressed=true]")) == ["Millet"]
  tab.press("d")
  expect tab.texts(css(".tray [aria-pressed=true]")) == ["Seed cake"]

  for key in ["h", "p", "p"] { tab.press(key) }
  expect pace_in(tab) == [false, false]
}

test "a key with Ctrl or Alt does nothing, even in a leaflet, and nor does a right click" {
  set_time_limit(5m)
  tab = open_tab("/")
  tab.click("Pause")
  before = read_accounts(tab)
  for key in ["ctrl+s", "alt+s"] { tab.press(key) }
  tab.right_click(garden())
  expect read_accounts(tab) == before

  for key in ["ctrl+p", "alt+p"] {
    tab.click("How to play")
    tab.press(key)
    tab.click("Back to the garden")
    expect pace_in(tab) == [true, false]
  }
}

// ## Held keys

fn hold(tab: BrowserTab, key: Str, repeats: Int) {
  tab.key_down(key)
  for _ in 0..repeats { tab.key_repeat(key) }
  tab.key_up(key)
}

test "a held S serves one dish, and sweeps none away" {
  set_time_limit(10m)
  tab = open_garden(is_paused: true)
  tab.type("The kitchen's menu", "Nothing at all")
  tab.click("Pie")
  pies = [vec2(66, 36), vec2(66, -36)]
  for at in pies[..] + pies { tap(tab, at) }

  tab.click("Millet")
  hold(tab, "s", 40)
  redraw(tab)
  expect read_accounts(tab).in_dishes == units(576, 288)
  for at in pies { expect hue_at(tab, at - vec2(0, 0.4)) == :pale }

  tab.press("s")
  expect read_accounts(tab).in_dishes == units(864, 288)
}

test "a held P pauses, and a held H hurries, however many times it repeats" {
  tab = open_tab("/")
  for (key, button) in [("p", "Pause"), ("h", "Hurry")] {
    for repeats in [1, 2] {
      hold(tab, key, repeats)
      expect tab.attribute(button, "aria-pressed") == "true"
      tab.press(key)
      expect tab.attribute(button, "aria-pressed") == "false"
    }
  }
}

test "a held U says once that the garden is full" {
  set_time_limit(5m)
  tab = open_busy_garden()
  hold(tab, "u", 10)
  expect tab.count(css(".toast")) == 1
  expect tab.is_visible("The garden is full. Undo will work once there's room.")
}

// All that a key might have changed. This closes the tab.
fn outcome_in(tab: BrowserTab) -> (Text, Ledger) {
  screen = tab.screen()
  tab.press("escape")
  outcome = (screen, read_accounts(tab))
  tab.close()
  outcome
}

// It takes the keys from the page's own list, so one that's added later has to act once too.
test "holding a key is one press, except that A, D and N go on repeating" {
  set_time_limit(10m)
  key = each(commands.map(command => command.keys) + ["enter"])
  is_repeating = key is "a" | "d" | "n"
  focus = if key.size == 1 { each(garden(), "The kitchen's menu") } else { garden() }

  pressed = open_busy_garden()
  pressed.focus(focus)
  for _ in 0..(if is_repeating { 4 } else { 1 }) { pressed.press(key) }
  expected = outcome_in(pressed)

  held = open_busy_garden()
  held.focus(focus)
  hold(held, key, 3)
  expect outcome_in(held) == expected
}

test "a held arrow goes on moving the crosshair" {
  set_time_limit(5m)
  tab = open_tab("/")
  tab.focus(garden())

  // It starts near the foot of the view, where the camera would follow it.
  for _ in 0..5 { tab.press("up") }
  start = tab.bounding_box(css(".crosshair"))
  for (key, opposite) in [("left", "right"), ("up", "down"), ("right", "left"), ("down", "up")] {
    hold(tab, key, 3)
    expect tab.bounding_box(css(".crosshair")) != start
    for _ in 0..4 { tab.press(opposite) }
    expect tab.bounding_box(css(".crosshair")) == start
  }
}

// ## Keys in a leaflet

test "P pauses and resumes the garden from a leaflet, which stays open" {
  set_time_limit(10m)
  tab = open_undrawn_garden()
  for leaflet in leaflets.titles {
    served = read_accounts(tab).served
    tab.click(leaflet)
    tab.press("p")
    stage = tab.texts(css("#bands"))
    wait(5s)
    expect tab.texts(css("dialog h2")) == [leaflet]
    tab.click("Back to the garden")
    expect pace_in(tab) == [true, false] and tab.texts(css("#bands")) == stage

    tab.click(leaflet)
    for key in ["s", "p"] { tab.press(key) }
    tab.click("Back to the garden")
    expect pace_in(tab) == [false, false] and read_accounts(tab).served == served

    wait(2s)
    expect tab.texts(css("#bands")) != stage
  }
}

// Tab goes round all of a leaflet's controls, and a click on its title leaves the focus on none.
test "in a leaflet, wherever the focus is, P acts once for a press and no other key acts" {
  set_time_limit(10m)
  (leaflet, saved) = (each(leaflets.titles), each(none, some(eighteen())))
  tab = open_busy_garden()
  tab.store(:local, "court", saved)
  (screen, accounts) = (tab.screen(), read_accounts(tab))

  tab.click(leaflet)
  for step in 0..6 {
    if step == 5 { tab.click(css("dialog h2")) } else if step > 0 { tab.press("tab") }
    for command in commands {
      if command.keys != "p" { tab.press(command.keys) }
    }

    expect pace_in(tab) == [false, false]
    hold(tab, "p", 1)
    expect pace_in(tab) == [true, false]
    tab.press("p")
    expect pace_in(tab) == [false, false] and tab.texts(css("dialog h2")) == [leaflet]
  }

  tab.press("escape")
  expect read_accounts(tab) == accounts and tab.screen() == screen
}

test "P still works in the book when the entry that had the focus has gone" {
  set_time_limit(5m)
  tab = open_tab("/")
  tab.store(:local, "court", eighteen())
  tab.press("b")
  tab.focus(role(:button, "18. Tansy"))
  tab.store(:local, "court", none)
  for key in ["p", "h"] { tab.press(key) }
  expect pace_in(tab) == [true, false] and tab.is_visible("No griffin has reached the palace yet.")
}
