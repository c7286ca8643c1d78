import ../rules/food { Food }

const noble = Adult { bands: [:blue, :blue, :blue, :blue], eaten: Food { seed: 216, meat: 216 } }
const starved = Adult { bands: [:grey, :grey, :grey, :grey], eaten: Food {} }

test "the fifth griffin that suits her grants the wish, whatever came between" {
  var court = Court()
  for _ in 0..4 {
    expect not court.receive(noble)
    expect not court.receive(starved)
  }

  expect court.receive(noble)
  expect court.wish() == :red_red_blue_blue and court.pleasing == 0
}
