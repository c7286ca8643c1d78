import ../rules/food { Mixture }

// What the first hatchling thinks of, once it has eaten what it can and given up searching.
fn thought_after(mixtures: [Mixture]) -> Text {
  var world = World(:closed)
  for mixture in mixtures { world.serve(mixture, vec2(-25, -23)) }
  world.run(11.5)
  bubble = Bubble.over(world, 0) else return "nothing"
  if bubble.color_at(Vec2.zero(), 0.1).g > 0.3 { "seed" } else { "meat" }
}

test thought_after {
  [:millet]           => "meat"
  [:venison]          => "seed"
  []                  => "meat"
  [:millet, :venison] => "nothing"
}
