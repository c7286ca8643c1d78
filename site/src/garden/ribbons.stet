// The ribbons that griffins trail on their way to a dish, which have that dish's color.
import shading { Vec2, vec2 }
import ../rules/banquet { seat_count }
import ../rules/food { bite_units }
import ./griffin { Griffin }

pub const lasting_seconds: F32 = 40
const stitch_length: F32 = 0.9

// A point on a ribbon. `across` goes from there to the ribbon's edge, in units of its full width.
pub data Knot { at: Vec2, across: Vec2 }

pub data Stitch { from: Knot, to: Knot, seed_share: F32, sewn_at: F64 }

// The oldest stitch is first. `ends` has the loose end of each griffin's ribbon, if it has one.
pub type Ribbons { pub readonly stitches: List<Stitch>, ends: List<Knot?> }

pub fn Ribbons.new() -> Ribbons {
  Ribbons { stitches: [], ends: List.filled(seat_count, none) }
}

pub fn Ribbons.follow(edit self, griffin: Griffin, time: F64) {
  :fetching(dish) = griffin.doing else {
    @ends[griffin.seat] = none
    return
  }

  at = griffin.flight.feet() - vec2(0, 1.5)
  from = @ends[griffin.seat] else {
    @ends[griffin.seat] = Knot { at, across: Vec2.zero() }
    return
  }

  if (at - from.at).length() < stitch_length { return }

  // A ribbon comes to a point where its griffin takes off, and where it lands.
  to = Knot { at, across: (at - from.at).normalize_or_zero().perpendicular() * griffin.flight.lift }
  @stitches.push(Stitch {
    from,
    to,
    seed_share: F32(dish.mixture.seed) / bite_units,
    sewn_at: time,
  })

  @ends[griffin.seat] = to
}

pub fn Ribbons.drop_faded(edit self, time: F64) {
  faded = @stitches.partition_point(stitch => time - stitch.sewn_at > F64(lasting_seconds))
  @stitches.remove_range(0, faded)
}
