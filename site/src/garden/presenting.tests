// Helpers for the tests that present griffins to the Queen.
import ../rules/food { Food }
import ./adult { Adult, Arrival }
import ./court { Court }
import ./world { World }

pub const noble = Adult {
  name: "Fig",
  flock: 3,
  bands: [:blue, :blue, :blue, :blue],
  eaten: Food { seed: 210, meat: 216 },
}

pub const stout = Adult {
  name: "Tansy",
  flock: 1,
  bands: [:blue, :blue, :red, :red],
  eaten: Food { seed: 130, meat: 260 },
}

pub const starved = Adult {
  name: "Clove",
  flock: 1,
  bands: [:grey, :grey, :grey, :grey],
  eaten: Food {},
}

pub const commissioned = Adult { ..noble, name: "Poppy", bands: [:red, :red, :blue, :blue] }

pub fn court_after(adults: [Adult], from: Court = Court()) -> Court {
  var court = from
  for adult in adults { _ = court.receive(adult) }
  court
}

// Presents the griffins that have reached the palace. Returns the one that sets off fireworks.
pub fn present_arrivals(edit world: World, edit court: Court) -> ignorable Arrival? {
  arrivals = world.take_arrivals()
  fifth = court.fifth_among(arrivals)
  court = court_after(arrivals.map(arrival => arrival.adult), from: court)
  fifth
}
