import shading { vec2 }
import ./raising { world_with }

test "hatching throws up eggshell, a bite throws up its own crumbs, and both settle" {
  var world = world_with([(:stew, vec2(-30, -23))])
  world.run(0.1)
  expect world.bursts.map(burst => burst.kind) == [:eggshell]

  world.run(2)
  expect world.bursts.size > 0
    and world.bursts.all(burst => burst.kind == :crumbs and burst.seed == 2)

  world.run(9)
  expect world.bursts.is_empty()
}
