// Where things are in the garden. The fountain is at the origin, y runs down the picture, and one
// unit is ten of the rules' inches.
import shading { Vec2, vec2 }
import ../rules/dish { Spot }
import ./grass

pub const half_size = vec2(78, 47)
pub const pool_radius: F32 = 10
pub const palace_y: F32 = -50
pub const inches_per_unit: F32 = 10

pub const lawn_count = 4
pub type Lawn = Int where 0 <= it < lawn_count

// The middle of the bottom right lawn. The others are its reflections.
pub const lawn_offset = vec2(39, 23.5)

// The lawns go clockwise from the top left.
pub fn lawn_center(lawn: Lawn) -> Vec2 {
  lawn_offset * [vec2(-1, -1), vec2(1, -1), vec2(1, 1), vec2(-1, 1)][lawn]
}

pub fn spot_for_dish(wanted: Vec2) -> Spot { grass.nearest_to(to_spot(wanted)) }

pub fn to_spot(at: Vec2) -> Spot {
  inches = (at * inches_per_unit).map(F32.round)
  Spot { x: inches.x.to_int_clamped(-10_000, 10_000), y: inches.y.to_int_clamped(-10_000, 10_000) }
}

pub fn from_spot(spot: Spot) -> Vec2 { vec2(F32(spot.x), F32(spot.y)) / inches_per_unit }

expect from_spot(to_spot(vec2(-12.5, 3))) == vec2(-12.5, 3)
