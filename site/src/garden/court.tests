import ../rules/food { Food }

// The wishes that an adult suits. Its target is 216 of each, and four fifths of that is 172.8.
fn wishes_for(seed: Size, meat: Size) -> List<Wish> {
  Wish.all.filter(wish => suits(Diet { age: full_grown, eaten: Food { seed, meat } }, wish))
}

test wishes_for {
  173, 173 => [:noble]
  173, 172 => [:winged]
  172, 173 => [:haunched]
  172, 172 => []
  245, 245 => [:noble]
  246, 216 => [:noble, :plump]
  216, 246 => [:noble, :plump]
  260, 130 => [:winged, :plump]
  130, 260 => [:haunched, :plump]
}

test "the fifth griffin that suits her grants the wish, whatever came between" {
  noble = Diet { age: full_grown, eaten: Food { seed: 216, meat: 216 } }
  var court = Court()
  for _ in 0..4 {
    expect not court.receive(noble)
    expect not court.receive(Diet { age: full_grown })
  }

  expect court.receive(noble)
  expect court.wish() == :haunched and court.pleasing == 0
}

test "the Queen asks for the griffins that she'll accept" {
  expect Wish.noble.wording == "five noble griffins"
  expect Wish.haunched.wording == "five that are all haunches"
  expect Wish.winged.wording == "five that are all wings"
  expect Wish.plump.wording == "five plump griffins"
  expect Wish.haunched.hint.contains("seed scarce") and Wish.winged.hint.contains("meat scarce")
}
