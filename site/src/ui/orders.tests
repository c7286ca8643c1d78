import shading { Vec2, vec2 }
import test_tabs { BrowserTab, becomes_true, css, open_tab, wait }
import ../looking {
  drag, hue_at, hurry_through, open_garden, open_undrawn_garden, point_at, read_accounts, redraw,
}

with test_tabs

// What's in dishes, cleared away and served in all, each as seed/meat.
fn accounts_in(tab: BrowserTab) -> Text {
  units = read_accounts(tab)
  [0, 6, 8].map(row => "{units[row]}/{units[row + 1]}").join(", ")
}

fn in_dishes(tab: BrowserTab) -> List<Int> { read_accounts(tab)[..2] }

fn serve(tab: BrowserTab, mixture: Str, count: Int) {
  tab.click(mixture)
  for _ in 0..count { tab.press("s") }
}

// It's paused, with the kitchen shut and no dishes. The kitchen's 426/498 have been cleared away.
fn open_bare_garden() -> BrowserTab {
  tab = open_tab("/")
  tab.click("Pause")
  tab.type("The kitchen's menu", "Nothing at all")
  tab
}

test "Undo moves the player's food back from cleared away, and not the kitchen's" {
  set_time_limit(5m)
  tab = open_tab("/")
  tab.set_reduced_motion(true)
  tab.reload()
  expect tab.is_disabled("Undo") and accounts_in(tab) == "426/498, 0/0, 2304/3168"

  serve(tab, "Stew", 1)
  serve(tab, "Millet", 1)
  tab.click("Clear")
  expect accounts_in(tab) == "0/0, 810/690, 2688/3360"

  tab.click("Undo")
  expect accounts_in(tab) == "384/192, 426/498, 2688/3360" and tab.count(css(".toast")) == 0
}

test "Undo keeps a dish that was served since, and works once for each Clear" {
  tab = open_bare_garden()
  serve(tab, "Pie", 3)
  tab.click("Clear")
  serve(tab, "Millet", 1)
  tab.click("Undo")
  expect accounts_in(tab) == "720/432, 426/498, 3024/3600" and tab.is_disabled("Undo")

  tab.press("u")
  expect accounts_in(tab) == "720/432, 426/498, 3024/3600" and tab.count(css(".toast")) == 0

  tab.click("Clear")
  tab.click("Undo")
  expect accounts_in(tab) == "720/432, 426/498, 3024/3600"
}

test "a second Clear that takes nothing leaves Undo as it was" {
  tab = open_bare_garden()
  serve(tab, "Pie", 2)
  for button in ["Clear", "Clear", "Undo"] { tab.click(button) }
  expect accounts_in(tab) == "288/288, 426/498, 2592/3456"
}

test "Undo goes back one Clear only" {
  tab = open_bare_garden()
  serve(tab, "Pie", 2)
  tab.click("Clear")
  serve(tab, "Stew", 1)
  tab.click("Clear")
  tab.click("Undo")
  expect accounts_in(tab) == "96/192, 714/786, 2688/3648" and tab.is_disabled("Undo")
}

test "a reload forgets what Clear took" {
  tab = open_tab("/")
  serve(tab, "Pie", 1)
  tab.click("Clear")
  expect tab.is_enabled("Undo")
  tab.reload()
  expect tab.is_disabled("Undo")
}

test "the page says when the garden has no room for all that Undo would put back" {
  tab = open_tab("/")
  serve(tab, "Pie", 3)
  tab.click("Clear")
  serve(tab, "Millet", 38)
  tab.click("Undo")
  expect tab.is_visible("The garden holds 40 dishes, so 1 of yours didn't come back.")
  expect in_dishes(tab) == [11232, 288] and tab.is_disabled("Undo")

  tab.click("Clear")
  serve(tab, "Venison", 40)
  tab.press("u")
  expect tab.is_visible("The garden is full. Undo will work once there's room.")
  expect in_dishes(tab) == [0, 11520] and tab.is_enabled("Undo")
}

test "the keys still work when Undo is disabled while it has the focus" {
  set_time_limit(5m)
  tab = open_undrawn_garden()
  serve(tab, "Pie", 1)
  tab.click("Clear")
  tab.click("Undo")
  expect tab.is_disabled("Undo")
  tab.press("p")
  expect tab.attribute("Pause", "aria-pressed") == "true"
}

// Drawing is slow, so this taps without looking.
fn tap_blind(tab: BrowserTab, at: Vec2) {
  point_at(tab, at)
  tab.pointer_down()
  tab.pointer_up()
}

fn label_at(tab: BrowserTab, at: Vec2) -> List<Text> {
  point_at(tab, at)
  tab.texts(css(".dish-label > div:first-child"))
}

// What the panel says of each griffin in turn.
fn griffins_in(tab: BrowserTab) -> List<Text> {
  var panels = List<Text>()
  for _ in 0..20 {
    tab.press("n")
    panels.extend(tab.texts(css("#inspector")))
  }

  panels
}

test "a minute after Clear, U puts each dish back as it was, and changes no griffin" {
  set_time_limit(20m)
  tab = open_garden()
  (stew, pie, venison) = (vec2(-16, 34), vec2(66, 36), vec2(66, -36))
  tab.type("The kitchen's menu", "Nothing at all")
  tab.click("Stew")
  tap_blind(tab, stew)
  expect becomes_true(20s, () => label_at(tab, stew) == ["Stew, 31 bites left"])
  tab.click("Pause")
  tab.click("Pie")
  for _ in 0..2 { tap_blind(tab, pie) }
  tab.click("Venison")
  tap_blind(tab, vec2(66, 12))
  drag(tab, vec2(66, 12), venison)
  expect in_dishes(tab) == [206, 556]

  tab.click("Clear")
  hurry_through(tab, 60s)
  (griffins, wishes) = (griffins_in(tab), tab.texts(css("#wishes")))
  book = tab.stored(:local, "court")
  expect hue_at(tab, pie) == :green and book is not none

  tab.press("u")
  redraw(tab)
  expect hue_at(tab, pie - vec2(0, 0.4)) == :pale and hue_at(tab, venison - vec2(0, 0.4)) == :red
  expect label_at(tab, stew) == ["Stew, 31 bites left"] and in_dishes(tab) == [206, 556]
  expect griffins_in(tab) == griffins
  expect tab.texts(css("#wishes")) == wishes and tab.stored(:local, "court") == book

  tab.click("Pause")
  wait(4s)
  tab.click("Pause")
  expect label_at(tab, stew) != ["Stew, 31 bites left"]
  expect label_at(tab, venison) != ["Venison, 48 bites left"]
  expect label_at(tab, pie) == ["Pie, 48 bites left"]
}

test "pies that come back join the kitchen's new dishes, and stay when it shuts" {
  set_time_limit(10m)
  tab = open_undrawn_garden()
  tab.click("Pause")
  tab.type("The kitchen's menu", "Millet and venison")
  wait(500ms)
  tab.click("Pie")
  for at in [vec2(66, 36), vec2(66, -36)] {
    for _ in 0..2 { tap_blind(tab, at) }
  }

  tab.click("Clear")
  tab.click("Pause")
  wait(10s)
  tab.click("Pause")
  before = read_accounts(tab)
  expect before[0] > 0 and before[1] > 0

  tab.click("Undo")
  after = read_accounts(tab)
  expect List.filled_by(10, k => after[k] - before[k]) == [288, 288, 0, 0, 0, 0, -288, -288, 0, 0]

  tab.type("The kitchen's menu", "Nothing at all")
  expect in_dishes(tab) == [288, 288] and tab.is_disabled("Undo")
}
