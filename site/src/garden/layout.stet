// Where things are in the garden. The fountain is at the origin, y runs down the picture, and one
// unit is ten of the rules' inches.
import shading { Vec2, vec2 }
import ../rules/dish { Spot }

pub const half_size = vec2(78, 47)
pub const pool_radius: F32 = 10
pub const palace_y: F32 = -50
pub const inches_per_unit: F32 = 10

pub const lawn_count = 4
pub type Lawn = Int where 0 <= it < lawn_count

// The middle of the bottom right lawn. The others are its reflections.
pub const lawn_offset = vec2(39, 23.5)

// The lawns go clockwise from the top left.
pub fn lawn_center(lawn: Lawn) -> Vec2 {
  lawn_offset * [vec2(-1, -1), vec2(1, -1), vec2(1, 1), vec2(-1, 1)][lawn]
}

// The nearest place that's at least `margin` from both the garden's edge and the pool.
fn dry_ground(at: Vec2, margin: F32) -> Vec2 {
  inside = at.min(half_size - margin).max((half_size - margin) * -1)
  if inside.length() >= pool_radius + margin { return inside }
  (inside.normalize() else vec2(0, 1)) * (pool_radius + margin)
}

// A dish needs room round it for the griffins to stand.
pub fn spot_for_dish(wanted: Vec2) -> Spot { to_spot(dry_ground(wanted, 6)) }

pub fn to_spot(at: Vec2) -> Spot {
  inches = (at * inches_per_unit).map(F32.round)
  Spot { x: inches.x.to_int_clamped(-10_000, 10_000), y: inches.y.to_int_clamped(-10_000, 10_000) }
}

pub fn from_spot(spot: Spot) -> Vec2 { vec2(F32(spot.x), F32(spot.y)) / inches_per_unit }

expect dry_ground(vec2(30, 20), 5) == vec2(30, 20)
expect dry_ground(vec2(0, 0), 5) == vec2(0, 15)
expect dry_ground(vec2(-900, 900), 5) == vec2(-73, 42)
expect from_spot(to_spot(vec2(-12.5, 3))) == vec2(-12.5, 3)
