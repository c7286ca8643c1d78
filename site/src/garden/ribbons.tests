import ../rules/food { Mixture }
import ./raising { world_with }

test "ribbons are gold on the way to seed and red on the way to meat, and they fade" {
  var world = world_with([(:millet, vec2(-55, -23)), (:venison, vec2(-23, -23))])
  world.run(11.5)
  gold = world.ribbons.stitches.filter(stitch => stitch.seed_share == 1)
  red = world.ribbons.stitches.filter(stitch => stitch.seed_share == 0)
  expect gold.sum(stitch => stitch.to.at.x - stitch.from.at.x) < -140
  expect red.sum(stitch => stitch.to.at.x - stitch.from.at.x) > 60

  world.run(41)
  expect world.ribbons.stitches.all(stitch => stitch.sewn_at > 11.5)
}

test "the ribbon to a mixture has that mixture's share of seed" {
  mixture = each(Mixture.all)
  var world = world_with([(mixture, vec2(-10, -23))])
  world.run(3)
  expect world.ribbons.stitches.size > 50
  expect world.ribbons.stitches.all(
    stitch => (stitch.seed_share * 6 - F32(mixture.seed)).abs() < 0.001
  )
}
