// Where the middle of a dish may be, in inches, for all of its bowl to be on a lawn's grass. Each
// figure allows for the bowl, and leaves it from 0 to 20 inches clear of what art/ paints.
import ../rules/dish { Inches, Spot }

// These describe the bottom right lawn, and the others are its reflections.
const middle = Spot { x: 390, y: 235 }
const half_width = 285
const half_height = 139

// Its hedge curves in round the fountain's court, and round each corner, which is `to_corner` from
// the middle.
const court_radius = 223
const to_corner = Spot { x: 360, y: 205 }
const corner_radius = 111

// The nest is a circle that's drawn out to each side.
const nest_radius = 74
const nest_stretch = 30

pub spec fn has_room_at(spot: Spot) -> Bool {
  (x, y) = (spot.x.abs(), spot.y.abs())
  (across, down) = ((x - middle.x).abs(), (y - middle.y).abs())
  across <= half_width
    and down <= half_height
    and is_outside(x, y, court_radius)
    and is_outside(to_corner.x - across, to_corner.y - down, corner_radius)
    and is_outside(max(across - nest_stretch, 0), down, nest_radius)
}

spec fn is_outside(x: Int, y: Int, radius: Int) -> Bool { x * x + y * y >= radius * radius }

// Of places that are equally near, it always picks the same one.
pub fn nearest_to(wanted: Spot) -> Spot {
  claim has_room_at(result)
  claim if has_room_at(wanted) { result == wanted }
  claim every other: Spot { not has_room_at(other) or is_as_near(result, other, wanted) }

  bottom = middle.y + half_height
  var best = Spot { x: middle.x, y: bottom }
  for y in -bottom..=bottom {
    invariant every other: Spot {
      other.y >= y or not has_room_at(other) or is_as_near(best, other, wanted)
    }

    spot = Spot { x: nearest_in_row(wanted.x, y) else continue, y }
    prove every other: Spot {
      other.y != y or not has_room_at(other) or is_as_near(spot, other, wanted)
    } by {
      nearer_in_a_row(spot, other, wanted)
    }

    if spot.distance_squared(wanted) < best.distance_squared(wanted) { best = spot }
  }

  prove not has_room_at(wanted) or is_as_near(best, wanted, wanted)
  best
}

spec fn is_as_near(spot: Spot, other: Spot, wanted: Spot) -> Bool {
  spot.distance_squared(wanted) <= other.distance_squared(wanted)
}

proof fn nearer_in_a_row(spot: Spot, other: Spot, wanted: Spot) {
  claim if spot.y == other.y and (spot.x - wanted.x).abs() <= (other.x - wanted.x).abs() {
    is_as_near(spot, other, wanted)
  }
}

// A row that crosses a lawn has room from `left` to `right`, except for a gap at the nest.
fn nearest_in_row(wanted: Inches, y: Inches) -> Inches? {
  claim if result is some(x) { has_room_at(Spot { x, y }) }
  claim every other: Inches {
    not has_room_at(Spot { x: other, y })
      or (result is some(x) and (x - wanted).abs() <= (other - wanted).abs())
  }

  down = (y.abs() - middle.y).abs()
  if down > half_height { return none }

  reach = min(half_width, to_corner.x - half_chord(corner_radius, to_corner.y - down))
  (left, right) = (max(middle.x - reach, half_chord(court_radius, y.abs())), middle.x + reach)
  gap = if down < nest_radius { nest_stretch + half_chord(nest_radius, down) } else { 0 }

  var x = Int(wanted.abs()).clamp(left, right)
  if (x - middle.x).abs() < gap {
    x = if x < middle.x { middle.x - gap } else { middle.x + gap }
  }

  if wanted < 0 { -x } else { x }
}

// The first inch that's outside a circle, along a row that's `offset` from its center.
fn half_chord(radius: Int, offset: Int) -> Int {
  require 0 <= radius and 0 <= offset
  claim 0 <= result <= radius
  claim every x: Int { x < 0 or is_outside(x, offset, radius) == (x >= result) }

  if offset >= radius { 0 } else { (radius * radius - offset * offset - 1).isqrt() + 1 }
}
