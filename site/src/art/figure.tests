import ../rules/food { Food }

fn adult(seed: Size, meat: Size) -> Body {
  Body.of(Diet { age: full_grown, eaten: Food { seed, meat } })
}

expect adult(216, 216) == Body { wings: 1, haunches: 1, frame: 1, paunch: 0 }

test "overeaten seed shows in the wings and the belly" {
  body = adult(260, 130)
  expect body.wings > 1.1 and body.haunches < 0.8 and body.frame < 0.9 and body.paunch == 1
}

test "overeaten meat shows in the haunches and the belly" {
  body = adult(130, 260)
  expect body.haunches > 1.1 and body.wings < 0.8 and body.frame < 0.9 and body.paunch == 1
}

test "at any size, seed grows just the wings and meat just the haunches" (seed: u8, meat: u8) {
  body = adult(seed, meat)
  (more_seed, more_meat) = (adult(Int(seed) + 1, meat), adult(seed, Int(meat) + 1))
  expect more_seed.wings > body.wings and more_seed.haunches == body.haunches
  expect more_meat.haunches > body.haunches and more_meat.wings == body.wings
}
