fn colors_of(burst: Burst) -> List<Rgb> {
  List.filled_by(burst.kind.sparks, number => spark_of(burst, number, 0.5).color)
}

test "a bite throws up a gold crumb for each unit of seed, and a red one for each of meat" {
  expect colors_of(Burst { kind: :crumbs, at: Vec2.zero(), begins: 0.0, seed: 2 })
    == [gold, gold, red, red, red, red]
}

test "eggshell is ivory" {
  expect colors_of(Burst { kind: :eggshell, at: Vec2.zero(), begins: 0.0 })
    == List.filled(12, ivory)
}

fn fireflies_at(seconds: F64) -> Int {
  List
    .filled_by(firefly_count, number => firefly(number, Light.at(seconds)))
    .count(spark => spark.color_at(spark.head, 0.1).a > 0.1)
}

test "fireflies only glow at night" { expect fireflies_at(0.0) == 0 and fireflies_at(120.0) > 20 }

// The page's test of fireworks shows that this list is drawn.
test "fireflies, crumbs, eggshell and fireworks are all in one list, once they've begun" {
  sprays = bursts.Kind.all.map(kind => Burst { kind, at: Vec2.zero(), begins: 120.0 })
  colors = all_sparks(sprays, 120.3, Light.at(120.3)).map(spark => spark.color)
  expect [firefly_glow, ivory, red].map(color => colors.count(shown => shown == color))
    == [70, 12, 6 + 60]
  expect all_sparks(sprays, 119.9, Light.at(119.9)).size == 70
}
