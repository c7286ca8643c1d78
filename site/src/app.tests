// The page as a whole. Each part's tests are beside its code.
import shading { vec2 }
import test_tabs { becomes_true, css, wait }
import ./looking { has_fireworks, hue_of, open_garden, open_undrawn_garden, redraw, tap_blind }
import ./reading { read_book, standing_in }

with test_tabs

test "README.md's first game plays out as shown, for a quick player or a slow one" {
  set_time_limit(20m)
  delay = each(0s, 10s)
  tab = open_undrawn_garden()
  expect becomes_true(20s, () => tab.is_visible("1 granted"))
  wait(delay / 2)
  tab.press("p")
  expect standing_in(tab) == "five banded red, red, blue, blue: 0, 1 granted"

  tab.type("The kitchen's menu", "Nothing at all")
  tap_blind(tab, vec2(-36.1, -24.8))
  tab.click("Venison")
  for _ in 0..10 { tab.press("s") }
  tab.press("p")
  expect tab.is_visible("For the commission, it needs red next.")

  wait(70s - delay / 2)
  expect becomes_true(10s, () => tab.is_visible("Bands: red, red"))
  wait(delay)
  tab.type("The kitchen's menu", "Millet and venison")
  tab.press("h")
  expect becomes_true(20s, () => tab.is_visible("2 granted"))
  tab.press("h")
  expect has_fireworks(tab) and standing_in(tab) == "five that are all haunches: 0, 2 granted"
  expect read_book(tab)[..5].all(entry => entry.contains("| red, red, blue, blue | Noble |"))
}

test "the page fits a phone, where a finger can serve a dish" {
  set_time_limit(5m)
  tab = open_garden()
  tab.resize(390, 800)
  redraw(tab)
  expect not tab.overflows_horizontally(css("html"))
  expect hue_of(tab.color_at(css("#garden"), 60.0, 245.0)) == :green

  tab.finger_down(css("#garden"), 60.0, 246.0)
  tab.finger_up()
  redraw(tab)
  expect hue_of(tab.color_at(css("#garden"), 60.0, 245.0)) == :red
}
