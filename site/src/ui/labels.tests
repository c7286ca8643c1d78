import test_tabs { BrowserTab, css, open_blank_tab, wait }
import ../looking { garden, hue_at, open_garden, pixel_of, point_at, redraw, tap }

with test_tabs

fn labels_in(tab: BrowserTab) -> List<Text> { tab.texts(css(".dish-label > div")) }

// A visitor finds millet with 45 bites at (-53.4, 34.8), and venison with one at (-17.6, 20).
const millet: List<Text> = ["Millet, 45 bites left", "6 seed to 0 meat"]
const venison: List<Text> = ["Venison, 1 bite left", "0 seed to 6 meat"]

test "a dish under the pointer shows what's in it, for as long as it's there" {
  set_time_limit(5m)
  tab = open_garden(is_paused: true)
  point_at(tab, vec2(-53.4, 34.8))
  expect labels_in(tab) == millet
  (label, foot) = (tab.bounding_box(css(".dish-label")), pixel_of(tab, vec2(-53.4, 38)))
  expect (label.x + label.width / 2.0 - foot.0).abs() < 2.0 and 0.0 < label.y - foot.1 < 10.0

  point_at(tab, vec2(-17.6, 20))
  expect labels_in(tab) == venison
  point_at(tab, vec2(-30, 35))
  expect labels_in(tab) == []

  // A dragged dish keeps its label while it waits at the edge of the grass.
  point_at(tab, vec2(-17.6, 20))
  tab.pointer_down()
  point_at(tab, vec2(-1, 30))
  expect labels_in(tab) == venison
  tab.pointer_up()
  expect labels_in(tab) == []

  point_at(tab, vec2(-53.4, 34.8))
  tab.hover("Clear")
  expect labels_in(tab) == []

  // The count follows the bites, though the pointer is still.
  point_at(tab, vec2(-53.4, 34.8))
  tab.press("p")
  wait(2s)
  expect labels_in(tab)[0] == "Millet, 42 bites left"
}

// The crosshair starts at (0, 20), and each arrow moves it by 2.
test "a dish under the crosshair shows what's in it, while the crosshair shows" {
  set_time_limit(5m)
  tab = open_garden(is_paused: true)
  tab.press("tab")
  expect labels_in(tab) == []
  for _ in 0..9 { tab.press("left") }
  expect labels_in(tab) == venison

  point_at(tab, vec2(-17.6, 20))
  expect labels_in(tab) == venison
  point_at(tab, vec2(-53.4, 34.8))
  expect labels_in(tab) == millet + venison

  tab.press("tab")
  expect labels_in(tab) == millet
  tab.press("shift+tab")
  wait(200ms)
  (label, foot) = (tab.bounding_box(css("#aimed-at")), pixel_of(tab, vec2(-17.6, 23)))
  expect (label.x + label.width / 2.0 - foot.0).abs() < 2.0 and 0.0 < label.y - foot.1 < 10.0
}

test "a dish that a finger touches or serves shows what's in it for three seconds more" {
  set_time_limit(5m)
  tab = open_garden(is_paused: true)
  tab.click("Stew")
  stew: List<Text> = ["Stew, 48 bites left", "2 seed to 4 meat"]
  for (at, label) in [(vec2(-53.4, 34.8), millet), (vec2(66, 36), stew)] {
    (x, y) = pixel_of(tab, at)
    tab.finger_down(garden(), x, y)
    expect labels_in(tab) == (if label == stew { [] } else { label })
    tab.finger_up()
    wait(2900ms)
    expect labels_in(tab) == label
    wait(200ms)
    expect labels_in(tab) == []
  }
}

// Barley and its flock become yearlings after 13 seconds.
test "stew that five yearlings have taken 17 bites of is in view, labeled, and covered by a tap" {
  set_time_limit(10m)
  (tab, at) = (open_garden(), vec2(62, -30))
  tab.type("The kitchen's menu", "Nothing at all")
  for _ in 0..5 { tab.click("Previous griffin") }
  tab.set_frame_rate(4)
  wait(14s)
  tab.click("Stew")
  tap(tab, at)
  tab.set_frame_rate(20)
  for _ in 0..100 {
    if labels_in(tab)[0] == "Stew, 31 bites left" { break }
    wait(50ms)
  }

  tab.press("p")
  tab.set_frame_rate(10)
  expect labels_in(tab) == ["Stew, 31 bites left", "2 seed to 4 meat"]
  for _ in 0..5 {
    expect tab.is_visible("A yearling needs 21 seed to 15 meat.") and tab.is_visible("Eating stew.")
    tab.press("n")
  }

  redraw(tab)
  food =
    List.filled_by(15, k => hue_at(tab, at + vec2(F32(k % 5 - 2) * 0.8, F32(k / 5) * 0.6 - 0.8)))
  expect food.count(hue => hue is :red | :gold) >= 13

  tap(tab, at)
  expect hue_at(tab, at - vec2(0, 0.4)) == :pale
}

test "on a narrow phone, a label stays on the screen under its dish, and no buttons overlap" {
  set_time_limit(5m)
  tab = open_blank_tab()
  tab.add_gpu()
  tab.add_touch_screen()
  tab.set_gpu_drawing(false)
  tab.set_frame_rate(10)
  tab.resize(320, 640)
  tab.visit("/")
  wait(300ms)
  tab.finger_down(garden(), 12.0, 270.0)
  tab.finger_up()
  wait(200ms)
  label = tab.bounding_box(css(".dish-label"))
  expect label.x >= 0.0 and 278.0 < label.y < 295.0
  expect tab.bounding_boxes(css(".toolbar button"))
    .all(box => not box.overlaps(tab.bounding_box("Zoom in")))
}
