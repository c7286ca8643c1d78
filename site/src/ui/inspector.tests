import ../rules/banquet { Banquet }

test "at each age, the panel promises a spurt only if another is to come" {
  var banquet = Banquet()
  for _ in 0..=growth.full_grown {
    age = banquet.diets[0].age
    said = describe_doing(:resting, Diet { age, eaten: growth.target_at(age) })
    banquet.grow(0)
    expect said.contains("spurt") == (banquet.diets[0].age > age)
  }
}

test describe_prospect {
  :needs(:red) => "For the commission, it needs red next."
  :suits       => "It suits the commission."
  :cannot_suit => "It can no longer suit the commission."
}
