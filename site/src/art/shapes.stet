// Each shape is a function that gives a point's distance from its edge, which is negative inside.
// So `min` joins two shapes, and `max` keeps the part that they share.
import shading { Vec2, abs, floor, fract, mix, saturate, vec2 }

pub fn circle(at: Vec2, center: Vec2, radius: F32) -> F32 { (at - center).length() - radius }

// This is only exact at the edge, which is all that an outline needs.
pub fn ellipse(at: Vec2, center: Vec2, radii: Vec2) -> F32 {
  scaled = (at - center).abs() / radii + 0.0001
  (scaled.length() - 1) * scaled.length() / (scaled / radii).length()
}

pub fn rectangle(at: Vec2, center: Vec2, half_size: Vec2) -> F32 {
  beyond = (at - center).abs() - half_size
  beyond.max(Vec2.zero()).length() + min(max(beyond.x, beyond.y), 0)
}

// A line with round ends, which tapers from one radius to the other.
pub fn stroke(at: Vec2, from: Vec2, to: Vec2, from_radius: F32, to_radius: F32) -> F32 {
  span = to - from
  along = saturate((at - from).dot(span) / (span.length_squared() + 0.00001))
  (at - from - span * along).length() - mix(from_radius, to_radius, along)
}

// Joins two shapes, and fills in the crease between them.
pub fn blend(a: F32, b: F32, softness: F32) -> F32 {
  overlap = max(softness - abs(a - b), 0) / softness
  min(a, b) - overlap * overlap * softness / 4
}

// The offset from the nearest multiple of `spacing`, by which one shape becomes a row of them.
pub fn repeat(x: F32, spacing: F32) -> F32 { x - floor(x / spacing + 0.5) * spacing }

// A number from 0 to 1 that looks random, and is the same all over each unit square.
pub fn cell_random(at: Vec2) -> F32 {
  cell = at.map(floor)
  scrambled = vec2(fract(cell.x * 0.1031 + 0.31), fract(cell.y * 0.1273 + 0.57))
  stirred = scrambled + scrambled.dot(vec2(scrambled.y, scrambled.x) + 33.33)
  fract((stirred.x + stirred.y) * stirred.x)
}

// The angle of a point about the origin. The tiny shift gives the origin an answer too.
pub fn angle_of(at: Vec2) -> F32 { at.y.atan2(at.x + 0.000001) }
