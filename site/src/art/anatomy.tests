import ../rules/diet { Diet }
import ../rules/food { Food }
import ../rules/growth { full_grown }
import ./figure { Body }

type Pose = standing | flying | pecking | sleeping

// An adult's target is 216 of each.
fn adult(seed: Size, meat: Size, pose: Pose) -> Figure {
  Figure {
    body: Body.of(Diet { age: full_grown, eaten: Food { seed, meat } }),
    feet: Vec2.zero(),
    shadow: Vec2.zero(),
    scale: 1,
    facing: 1,
    flock: 0,
    lived: 140,
    flap: 0,
    lift: if pose == :flying { 1 } else { 0 },
    peck: if pose == :pecking { 1 } else { 0 },
    doze: if pose == :sleeping { 1 } else { 0 },
  }
}

// How far down the lowest red fur is between its legs, in the drawing's own units.
fn underside_of(figure: Figure) -> F32 {
  depths = List.filled_by(100, k => F32(k) * 0.05 - 3)
  depths.last_where(y => is_fur(color_at(figure, vec2(-0.2, y) * figure.unit(), white, 0.02)))
    else panic("no fur shows")
}

fn is_fur(color: Rgba) -> Bool { color.r > 0.5 and color.g < color.r * 0.25 }

test "in any pose, the belly hangs lower the more that a griffin has overeaten of either food" {
  pose = each(Pose.all)
  lean = underside_of(adult(216, 216, pose))
  for (seed, meat) in [(236, 130), (130, 236)] {
    expect 0.3 < underside_of(adult(seed, meat, pose)) - lean < 0.6
  }

  for (seed, meat) in [(260, 130), (130, 260)] {
    expect 0.9 < underside_of(adult(seed, meat, pose)) - lean < 1.3
  }
}

test "a griffin that has only gone short has no belly" {
  pose = each(Pose.all)
  (seed, meat) = each((216, 100), (100, 216), (100, 100))
  expect underside_of(adult(seed, meat, pose)) - underside_of(adult(216, 216, pose)) < 0.1
}
