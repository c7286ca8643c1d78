// The wishes that an adult suits. Its target is 216 of each, and four fifths of that is 172.8.
fn wishes_for(
  seed: Size,
  meat: Size,
  bands: List<Band> = [:blue, :blue, :blue, :blue],
) -> List<Wish> {
  Wish.all.filter(wish => wish.is_suited_by(Adult {
    name: "Fig",
    flock: 3,
    bands,
    eaten: Food { seed, meat },
  }))
}

test wishes_for {
  173, 173 => [:noble]
  173, 172 => [:winged]
  172, 173 => [:haunched]
  172, 172 => []
  245, 245 => [:noble]
  246, 216 => [:noble, :plump]
  216, 246 => [:noble, :plump]
  260, 130 => [:winged, :plump]
  130, 260 => [:haunched, :plump]
}

test "a commission goes by the bands and their order, whatever the build" {
  expect wishes_for(216, 216, [:red, :red, :blue, :blue]) == [:noble, :red_red_blue_blue]
  expect wishes_for(100, 100, [:red, :red, :gold, :gold]) == [:red_red_gold_gold]
  expect wishes_for(130, 260, [:blue, :blue, :red, :red]) == [:haunched, :plump]
  expect wishes_for(216, 168, [:red, :gold, :red, :gold]) == [:winged]
  expect wishes_for(0, 0, [:grey, :grey, :grey, :grey]) == []
}

test "the Queen asks for the griffins that she'll accept" {
  expect Wish.noble.wording == "five noble griffins"
  expect Wish.haunched.wording == "five that are all haunches"
  expect Wish.winged.wording == "five that are all wings"
  expect Wish.plump.wording == "five plump griffins"
  expect Wish.haunched.hint.contains("seed scarce") and Wish.winged.hint.contains("meat scarce")
  for wish in Wish.all {
    bands = commissioned_by(wish) else continue
    expect wish.wording == "five banded {bands.map(band => band.name).join(", ")}"
  }
}

test "a griffin needs a commission's bands one by one, and a wrong one spoils it for good" {
  wish = Wish.red_blue_gold_blue
  expect wish.prospect_of([]) == :needs(:red)
  expect wish.prospect_of([:red]) == :needs(:blue)
  expect wish.prospect_of([:red, :blue]) == :needs(:gold)
  expect wish.prospect_of([:red, :blue, :gold]) == :needs(:blue)
  expect wish.prospect_of([:red, :blue, :gold, :blue]) == :suits
  expect wish.prospect_of([:red, :blue, :gold, :red]) == :cannot_suit
  expect wish.prospect_of([:grey, :blue]) == :cannot_suit
  expect Wish.plump.prospect_of([:red]) is none
}
