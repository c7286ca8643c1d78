import ./presenting { court_after, noble, starved }

test "the fifth griffin that suits her grants the wish, whatever came between" {
  var court = Court()
  for _ in 0..4 {
    expect not court.receive(noble)
    expect not court.receive(starved)
  }

  expect court.receive(noble)
  expect court.wish() == :red_red_blue_blue and court.pleasing == 0
}

test "each entry names the wish that it counted toward, and so does the one that granted it" {
  court = court_after([noble, starved, noble, noble, noble, noble, noble])
  expect court.book.map(entry => (entry.number, entry.counted_toward))
    == [(7, none), (6, :noble), (5, :noble), (4, :noble), (3, :noble), (2, none), (1, :noble)]
  expect court.book[5].adult == starved
}

test "the book keeps the last 60 griffins" {
  var court = court_after(List.filled(60, starved))
  expect court.book.map(entry => entry.number) == List.filled_by(60, place => 60 - place)

  _ = court.receive(noble)
  expect court.book.map(entry => entry.number) == List.filled_by(60, place => 61 - place)
  expect court.book[0].adult == noble
}

test "the griffin that's picked out as the fifth is the one that goes on to grant the wish" (
  earlier: List<Bool>,
  arriving: List<Bool>,
) {
  var court = court_after(earlier.map(is_noble => if is_noble { noble } else { starved }))
  arrivals = List.filled_by(arriving.size, place => Arrival {
    adult: if arriving[place] { noble } else { starved },
    time: F64(place),
  })

  fifth = court.fifth_among(arrivals)
  for arrival in arrivals {
    if not court.receive(arrival.adult) { continue }
    expect fifth == arrival
    return
  }

  expect fifth is none
}
