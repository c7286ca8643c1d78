import shading { Vec2, vec2 }
import test_tabs { BrowserTab, becomes_true, css, open_tab, wait }
import ../looking {
  drag, hue_at, hurry_through, open_garden, open_undrawn_garden, point_at, redraw,
  serve_near_watched, tap_blind,
}
import ../reading { Ledger, read_accounts, units }

with test_tabs

// ## The kitchen's menu

test "the kitchen says what it's serving" {
  tab = open_tab("/")
  expect tab.is_visible("The cook serves millet and venison.")
  tab.type("The kitchen's menu", "Nothing but stew")
  expect tab.is_visible("The cook serves only stew.")
  tab.type("The kitchen's menu", "Nothing at all")
  expect tab.is_visible("The kitchen is shut. It's up to you.")
}

// ## Clear and Undo

// It's paused, with the kitchen shut and no dishes. The kitchen's 426/498 have been cleared away.
fn open_bare_garden() -> BrowserTab {
  tab = open_tab("/")
  tab.click("Pause")
  tab.type("The kitchen's menu", "Nothing at all")
  tab
}

test "Undo moves the player's food back from cleared away, and not the kitchen's" {
  set_time_limit(5m)
  tab = open_tab("/")
  tab.set_reduced_motion(true)
  tab.reload()
  opening = read_accounts(tab)
  expect opening.in_dishes == units(426, 498) and opening.cleared == units(0, 0)
  expect opening.served == units(2304, 3168) and tab.is_disabled("Undo")

  serve_near_watched(tab, "Stew", 1)
  serve_near_watched(tab, "Millet", 1)
  tab.click("Clear")
  emptied = read_accounts(tab)
  expect emptied.in_dishes == units(0, 0) and emptied.cleared == units(810, 690)
  expect emptied.served == units(2688, 3360)

  tab.click("Undo")
  expect read_accounts(tab)
    == Ledger { ..emptied, in_dishes: units(384, 192), cleared: units(426, 498) }
  expect tab.count(css(".toast")) == 0
}

test "Undo keeps a dish that was served since, and works once for each Clear" {
  tab = open_bare_garden()
  serve_near_watched(tab, "Pie", 3)
  tab.click("Clear")
  serve_near_watched(tab, "Millet", 1)
  tab.click("Undo")
  undone = read_accounts(tab)
  expect undone.in_dishes == units(720, 432) and undone.cleared == units(426, 498)
  expect undone.served == units(3024, 3600) and tab.is_disabled("Undo")

  tab.press("u")
  expect read_accounts(tab) == undone and tab.count(css(".toast")) == 0

  tab.click("Clear")
  tab.click("Undo")
  expect read_accounts(tab) == undone
}

test "a second Clear that takes nothing leaves Undo as it was" {
  tab = open_bare_garden()
  serve_near_watched(tab, "Pie", 2)
  for button in ["Clear", "Clear", "Undo"] { tab.click(button) }
  undone = read_accounts(tab)
  expect undone.in_dishes == units(288, 288) and undone.cleared == units(426, 498)
  expect undone.served == units(2592, 3456)
}

test "Undo goes back one Clear only" {
  tab = open_bare_garden()
  serve_near_watched(tab, "Pie", 2)
  tab.click("Clear")
  serve_near_watched(tab, "Stew", 1)
  tab.click("Clear")
  tab.click("Undo")
  undone = read_accounts(tab)
  expect undone.in_dishes == units(96, 192) and undone.cleared == units(714, 786)
  expect undone.served == units(2688, 3648) and tab.is_disabled("Undo")
}

test "a reload forgets what Clear took" {
  tab = open_tab("/")
  serve_near_watched(tab, "Pie", 1)
  tab.click("Clear")
  expect tab.is_enabled("Undo")
  tab.reload()
  expect tab.is_disabled("Undo")
}

test "the page says when the garden has no room for all that Undo would put back" {
  tab = open_tab("/")
  serve_near_watched(tab, "Pie", 3)
  tab.click("Clear")
  serve_near_watched(tab, "Millet", 38)
  tab.click("Undo")
  expect tab.is_visible("The garden holds 40 dishes, so 1 of yours didn't come back.")
  expect read_accounts(tab).in_dishes == units(11232, 288) and tab.is_disabled("Undo")

  tab.click("Clear")
  serve_near_watched(tab, "Venison", 40)
  tab.press("u")
  expect tab.is_visible("The garden is full. Undo will work once there's room.")
  expect read_accounts(tab).in_dishes == units(0, 11520) and tab.is_enabled("Undo")
}

fn label_at(tab: BrowserTab, at: Vec2) -> List<Text> {
  point_at(tab, at)
  tab.texts(css(".dish-label > div:first-child"))
}

// What the panel says of each griffin in turn.
fn griffins_in(tab: BrowserTab) -> List<Text> {
  var panels = List<Text>()
  for _ in 0..20 {
    tab.press("n")
    panels.extend(tab.texts(css("#inspector")))
  }

  panels
}

test "a minute after Clear, U puts each dish back as it was, and changes no griffin" {
  set_time_limit(20m)
  tab = open_garden()
  (stew, pie, venison) = (vec2(-16, 34), vec2(66, 36), vec2(66, -36))
  tab.type("The kitchen's menu", "Nothing at all")
  tab.click("Stew")
  tap_blind(tab, stew)
  expect becomes_true(20s, () => label_at(tab, stew) == ["Stew, 31 bites left"])
  tab.click("Pause")
  tab.click("Pie")
  for _ in 0..2 { tap_blind(tab, pie) }
  tab.click("Venison")
  tap_blind(tab, vec2(66, 12))
  drag(tab, vec2(66, 12), venison)
  expect read_accounts(tab).in_dishes == units(206, 556)

  tab.click("Clear")
  hurry_through(tab, 60s)
  (griffins, wishes) = (griffins_in(tab), tab.texts(css("#wishes")))
  book = tab.stored(:local, "court")
  expect hue_at(tab, pie) == :green and book is not none

  tab.press("u")
  redraw(tab)
  expect hue_at(tab, pie - vec2(0, 0.4)) == :pale and hue_at(tab, venison - vec2(0, 0.4)) == :red
  expect label_at(tab, stew) == ["Stew, 31 bites left"]
    and read_accounts(tab).in_dishes == units(206, 556)
  expect griffins_in(tab) == griffins
  expect tab.texts(css("#wishes")) == wishes and tab.stored(:local, "court") == book

  tab.click("Pause")
  wait(4s)
  tab.click("Pause")
  expect label_at(tab, stew) != ["Stew, 31 bites left"]
  expect label_at(tab, venison) != ["Venison, 48 bites left"]
  expect label_at(tab, pie) == ["Pie, 48 bites left"]
}

test "pies that come back join the kitchen's new dishes, and stay when it shuts" {
  set_time_limit(10m)
  tab = open_undrawn_garden()
  tab.click("Pause")
  tab.type("The kitchen's menu", "Millet and venison")
  wait(500ms)
  tab.click("Pie")
  for at in [vec2(66, 36), vec2(66, -36)] {
    for _ in 0..2 { tap_blind(tab, at) }
  }

  tab.click("Clear")
  tab.click("Pause")
  wait(10s)
  tab.click("Pause")
  before = read_accounts(tab)
  expect before.in_dishes.seed > 0 and before.in_dishes.meat > 0

  tab.click("Undo")
  pies = units(288, 288)
  expect read_accounts(tab) == Ledger {
    ..before,
    in_dishes: before.in_dishes.plus(pies),
    cleared: before.cleared.minus(pies),
  }

  tab.type("The kitchen's menu", "Nothing at all")
  expect read_accounts(tab).in_dishes == units(288, 288) and tab.is_disabled("Undo")
}
