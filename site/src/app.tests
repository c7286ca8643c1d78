// The page as a whole. Each part's tests are beside its code.
import test_tabs { css }
import ./looking { hue_of, open_garden, redraw }

with test_tabs

test "the page fits a phone, where a finger can serve a dish" {
  set_time_limit(5m)
  tab = open_garden()
  tab.resize(390, 800)
  redraw(tab)
  expect not tab.overflows_horizontally(css("html"))
  expect hue_of(tab.color_at(css("#garden"), 60.0, 245.0)) == :green

  tab.finger_down(css("#garden"), 60.0, 246.0)
  tab.finger_up()
  redraw(tab)
  expect hue_of(tab.color_at(css("#garden"), 60.0, 245.0)) == :red
}
