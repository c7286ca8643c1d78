import ../rules/band { Band }
import ../rules/diet { Diet }
import ../rules/food { Food }
import ../rules/growth { full_grown }
import ./figure { Body, band_colors }

type Pose = standing | flying | pecking | sleeping

// An adult's target is 216 of each.
fn adult(seed: Size, meat: Size, pose: Pose, bands: List<Band> = []) -> Figure {
  Figure {
    body: Body.of(Diet { age: full_grown, eaten: Food { seed, meat } }),
    bands: band_colors(bands),
    feet: Vec2.zero(),
    shadow: Vec2.zero(),
    scale: 1,
    facing: 1,
    flock: 0,
    lived: 140,
    flap: 0,
    lift: if pose == :flying { 1 } else { 0 },
    peck: if pose == :pecking { 1 } else { 0 },
    doze: if pose == :sleeping { 1 } else { 0 },
  }
}

// How far down the lowest red fur is between its legs, in the drawing's own units.
fn underside_of(figure: Figure) -> F32 {
  depths = List.filled_by(100, k => F32(k) * 0.05 - 3)
  depths.last_where(y => is_fur(color_at(figure, vec2(-0.2, y) * figure.unit(), white, 0.02)))
    else panic("no fur shows")
}

fn is_fur(color: Rgba) -> Bool { color.r > 0.5 and color.g < color.r * 0.25 }

test "in any pose, the belly hangs lower the more that a griffin has overeaten of either food" {
  pose = each(Pose.all)
  lean = underside_of(adult(216, 216, pose))
  for (seed, meat) in [(236, 130), (130, 236)] {
    expect 0.3 < underside_of(adult(seed, meat, pose)) - lean < 0.6
  }

  for (seed, meat) in [(260, 130), (130, 260)] {
    expect 0.9 < underside_of(adult(seed, meat, pose)) - lean < 1.3
  }
}

test "a griffin that has only gone short has no belly" {
  pose = each(Pose.all)
  (seed, meat) = each((216, 100), (100, 216), (100, 100))
  expect underside_of(adult(seed, meat, pose)) - underside_of(adult(216, 216, pose)) < 0.1
}

fn band_painted(color: Rgba) -> Band? {
  Band.all.first_where(band => {
    miss = (band_colors([band])[0].rgb() - color.rgb()).map(abs)
    miss.r + miss.g + miss.b < 0.01
  })
}

// What shows a little to one side of each band's middle, where a bare tail isn't.
fn bands_seen(figure: Figure) -> List<Band?> {
  middles = middles_of_bands(figure)
  side = (middles[1] - middles[2]).normalize_or_zero().perpendicular() * 0.3
  middles.map(middle => {
    at = (middle + side).rotate(direction(figure.peck * 0.16))
    band_painted(color_at(figure, at * figure.unit(), white, 0.01))
  })
}

test "in any pose and build, a griffin shows its bands in order" {
  (pose, (seed, meat)) =
    (each(Pose.all), each((216, 216), (260, 130), (130, 260), (216, 0), (0, 216), (0, 0)))
  bands: List<Band> = each([:red, :blue, :gold, :grey], [:gold, :gold, :red, :blue])
  expect bands_seen(adult(seed, meat, pose, bands)) == bands.map(band => some(band))
}

test "a band that hasn't been earned isn't painted" {
  expect bands_seen(adult(216, 216, :standing, [:blue])) == [:blue, none, none, none]
}

test "in any pose and build, the tail stays within the square that's drawn" (
  seed: u8,
  meat: u8,
  pose: Pose,
) {
  figure = adult(seed, meat, pose, [:red, :red, :red, :red])
  for k in 0..60 {
    on_left_edge = figure.middle() + vec2(-1, F32(k) / 30 - 1) * figure.span()
    expect color_at(figure, on_left_edge, white, 0.01).a < 0.1
  }
}

// Where each band would be, in the drawing's own units, before a peck tips the griffin forward.
pub fn middles_of_bands(figure: Figure) -> List<Vec2> {
  joints = joints_of_tail(figure)
  sunk = vec2(0, figure.doze * (1.1 + sin(figure.lived * 2.5) * 0.07))
  List.filled_by(4, stage => joints[4 - stage].mix(joints[5 - stage], 0.5) + sunk)
}
