import ../rules/band { Band }
import ../rules/banquet { Seat }
import ../rules/food { Food }
import ./kitchen { Menu }
import ./presenting { court_after, noble, present_arrivals, starved }
import ./raising { Fare, both, millet, raise, raise_next_flock, venison }
import ./world { World }

// ## The Queen's count

test "the fifth griffin that suits her grants the wish, whatever came between" {
  var court = Court()
  for _ in 0..4 {
    expect not court.receive(noble)
    expect not court.receive(starved)
  }

  expect court.receive(noble)
  expect court.wish() == :red_red_blue_blue and court.pleasing == 0
}

test "the griffin that's picked out as the fifth is the one that goes on to grant the wish" (
  earlier: List<Bool>,
  arriving: List<Bool>,
) {
  var court = court_after(earlier.map(is_noble => if is_noble { noble } else { starved }))
  arrivals = List.filled_by(arriving.size, place => Arrival {
    adult: if arriving[place] { noble } else { starved },
    time: F64(place),
  })

  fifth = court.fifth_among(arrivals)
  for arrival in arrivals {
    if not court.receive(arrival.adult) { continue }
    expect fifth == arrival
    return
  }

  expect fifth is none
}

test "each of the Queen's eight wishes is granted by the right menu, and not by a wrong one" {
  set_time_limit(2m)
  var world = World(:closed), court = Court()
  menus: List<(Menu, Menu)> = [(:closed, :pure), (:pure, :stew), (:pure, :pilaf), (:pure, :pilaf)]

  // The second of each pair does as the commission's hint says.
  commissions: List<([Fare; 4], [Fare; 4])> = [
    ([both, both, venison, venison], [venison, venison, both, both]),
    ([venison, venison, both, both], [venison, venison, millet, millet]),
    ([venison, millet, venison, millet], [millet, venison, millet, venison]),
    ([venison, both, both, both], [venison, both, millet, both]),
  ]

  for round, (wrong, right) in menus {
    granted = round * 2
    world.change_menu(wrong)
    world.run(160)
    present_arrivals(edit world, edit court)
    expect court.granted == granted

    world.change_menu(right)
    for _ in 0..200 {
      if court.granted == granted { world.run(1) }
      present_arrivals(edit world, edit court)
    }

    expect court.granted == granted + 1

    raise_next_flock(edit world, commissions[round].0)
    present_arrivals(edit world, edit court)
    expect court.granted == granted + 1 and court.pleasing == 0

    raise_next_flock(edit world, commissions[round].1)
    expect present_arrivals(edit world, edit court) is not none
    expect court.granted == granted + 2
  }

  expect court.granted == 8 and court.wish() == :noble
}

test "a flock that has meat and then both foods grants the first commission as its fifth arrives" {
  var world = World.under_way(), court = Court()
  world.run(17)
  world.change_menu(:closed)
  world.run(-world.griffins[0].lived)
  expect raise(edit world, [venison, venison, both, both])
    .all(eaten => eaten == "0/78, 0/150, 150/168, 216/216")

  present_arrivals(edit world, edit court)
  while court.pleasing < 4 and world.time < 200.0 {
    world.run(0.05)
    expect present_arrivals(edit world, edit court) is none
  }

  expect court.granted == 1

  world.run(0.25)
  expect present_arrivals(edit world, edit court) is not none and court.granted == 2
  expect court.wish() == :haunched
  for entry in court.book[..5] {
    expect entry.adult.bands == [:red, :red, :blue, :blue]
    expect entry.counted_toward == :red_red_blue_blue
  }
}

// ## The book

test "each entry names the wish that it counted toward, and so does the one that granted it" {
  court = court_after([noble, starved, noble, noble, noble, noble, noble])
  expect court.book.map(entry => (entry.number, entry.counted_toward))
    == [(7, none), (6, :noble), (5, :noble), (4, :noble), (3, :noble), (2, none), (1, :noble)]
  expect court.book[5].adult == starved
}

test "the book keeps the last 60 griffins" {
  var court = court_after(List.filled(60, starved))
  expect court.book.map(entry => entry.number) == List.filled_by(60, place => 60 - place)

  _ = court.receive(noble)
  expect court.book.map(entry => entry.number) == List.filled_by(60, place => 61 - place)
  expect court.book[0].adult == noble
}

test "a first visit's book is empty, and has the oldest flock twenty seconds later" {
  var world = World.under_way(), court = Court()
  expect world.arrivals.is_empty()

  world.run(20)
  present_arrivals(edit world, edit court)
  expect court.book.map(entry => "{entry.number} {entry.adult.name}")
    == ["5 Quince", "4 Rufus", "3 Marigold", "2 Pippin", "1 Saffron"]
  for entry in court.book {
    expect entry.adult.bands == [:blue, :blue, :blue, :blue] and entry.counted_toward == :noble
    expect entry.adult.diet().build() == :noble
  }
}

// The watcher notes each griffin as it sets off, and knows nothing of the book.
test "every griffin that sets off is entered once, in turn, as it was" (menu: Menu, seed: u8) {
  set_time_limit(2m)
  var world = World(menu, seed), seen = Set<(Seat, Int)>(), left = List<(Text, List<Band>, Food)>()
  var court = Court()
  for _ in 0..1340 {
    world.run(0.5)
    present_arrivals(edit world, edit court)
    for seat, griffin in world.griffins {
      if griffin.doing != :leaving or seen.has((seat, griffin.generation)) { continue }
      seen.add((seat, griffin.generation))
      left.push((griffin.name(), griffin.bands, world.banquet.diets[seat].eaten))
    }
  }

  expect court.arrivals == 70 and left.size == 70
  expect court.book.map(entry => (entry.adult.name, entry.adult.bands, entry.adult.eaten))
    == left[10..].reversed()
}
