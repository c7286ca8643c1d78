import test_tabs { BoundingBox, becomes_true, css, open_tab, wait }
import ../garden/presenting { noble }
import ../looking { is_within, open_garden, open_undrawn_garden, serve_near_watched }
import ../reading { eighteen, saved_after, watched_in }
import ../rules/banquet { Banquet }

// ## The panel's words

test "at each age, the panel promises a spurt only if another is to come" {
  var banquet = Banquet()
  for _ in 0..=growth.full_grown {
    age = banquet.diets[0].age
    said = describe_doing(:resting, Diet { age, eaten: growth.target_at(age) })
    banquet.grow(0)
    expect said.contains("spurt") == (banquet.diets[0].age > age)
  }
}

test describe_prospect {
  :needs(:red) => "For the commission, it needs red next."
  :suits       => "It suits the commission."
  :cannot_suit => "It can no longer suit the commission."
}

// ## The panel on the page

// With no GPU, no time passes. Juniper is 55.8 seconds old, Garnet 16.8 and Quince 133.1.
test "the panel names a griffin's bands, and gives the seconds left in its stage" with test_tabs {
  tab = open_tab("/")
  tab.press("n")
  expect tab.texts(css("#bands > div")) == ["Bands: blue", "17 seconds left in this stage."]
  for _ in 0..5 { tab.press("n") }
  expect tab.texts(css("#bands > div")) == ["No bands yet.", "20 seconds left in this stage."]
  for _ in 0..8 { tab.press("n") }
  expect tab.texts(css("#bands > div"))
    == ["Bands: blue, blue, blue", "11 seconds left in this stage."]
}

// Saffron has had its last spurt at first, and leaves ten seconds later.
test "a full-grown griffin that has eaten its fill isn't said to await a spurt" with test_tabs {
  set_time_limit(5m)
  tab = open_garden()
  for _ in 0..10 { tab.click("Previous griffin") }
  wait(9s)
  expect watched_in(tab) == "Saffron"
  expect tab.texts(css("#inspector p"))[1] == "Full grown, and content."
}

// Saffron's seat passes to Caraway, which hatches after 22 seconds. The garden is hurried, so each
// wait is a quarter of its time.
test "the panel follows a griffin that earns red and then blue, while a commission stands"
    with test_tabs {
  set_time_limit(10m)
  tab = open_undrawn_garden()
  expect tab.texts(css(".prospect")) == []

  tab.store(:local, "court", eighteen())
  for _ in 0..10 { tab.press("n") }
  tab.type("The kitchen's menu", "Nothing at all")
  tab.press("h")
  wait(5s)
  serve_near_watched(tab, "Venison", 12)
  wait(9s)
  expect tab.texts(css("#inspector h2")) == ["Caraway"] and tab.is_visible("No bands yet.")
  expect tab.is_visible("0 of 27") and tab.is_visible("78 of 81")

  wait(1s)
  expect tab.is_visible("A cub needs 12 seed to 24 meat.") and tab.is_visible("Bands: red")
  expect tab.texts(css(".prospect")) == ["For the commission, it needs red next."]

  serve_near_watched(tab, "Millet", 12)
  wait(9s)
  expect tab.is_visible("A fledgling needs 30 seed to 6 meat.")
    and tab.is_visible("Bands: red, blue")
  expect tab.texts(css(".prospect")) == ["It can no longer suit the commission."]
}

// The kitchen is shut, so some griffins get the panel's longest words, about being hungry.
test "at 1280 by 800, the panel shows each griffin's build under each commission" with test_tabs {
  set_time_limit(10m)
  has_touch = each(false, true)
  tab = open_undrawn_garden(has_touch: has_touch)
  tab.resize(1280, 800)
  tab.type("The kitchen's menu", "Nothing at all")
  wait(9s)
  tab.click("Pause")
  expect not tab.overflows_horizontally(css("aside"))

  // The panel's padding mustn't make it scroll either.
  room = BoundingBox {
    x: 0.0,
    y: 0.0,
    width: 1280.0,
    height: if has_touch { 792.0 } else { 786.0 },
  }

  for granted in [1, 3, 5, 7] {
    saved = saved_after(List.filled(35, noble))
    tab.store(:local, "court", saved.replace(`"granted":1`, "\"granted\":{granted}"))
    expect becomes_true(2s, () => tab.is_visible("{granted} granted"))
    for _ in 0..20 {
      tab.press("n")
      expect tab.count(css(".prospect")) == 1
      expect is_within(tab.bounding_box(css("#inspector dl > :last-child")), room)
    }
  }
}
