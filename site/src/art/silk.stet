// Draws the ribbons as silk with dark hems, so that a newer one is seen to pass over an older.
import gpu
import graphics { RenderPass }
import shading { Rgb, Rgba, Vec2, abs, mix, saturate, sin, smoothstep, vec2 }
import ../garden/ribbons { Knot, Stitch, lasting_seconds }
import ./light { Light }
import ./paint { tint }

const widest: F32 = 0.46

// A ribbon of two strands needs more room, for the thinner one to show.
const widest_of_two: F32 = 0.75

// A stitch as the GPU has it. `freshness` goes from 1 when it's sewn to 0 when it's gone.
data Strip { from: Knot, to: Knot, seed_share: F32, freshness: F32 }

pub fn draw(edit pass: RenderPass, stitches: [Stitch], time: F64, light: Light, pixel_size: F32) {
  camera = pass.camera
  strips = gpu.Buffer.of(stitches.map(stitch => Strip.of(stitch, time)))
  pass.draw(
    :triangle_strip,
    4,
    stitches.size,
    :alpha,
    (corner, index) => {
      (at, offset) = strips.items()[index].corner(corner, pixel_size)
      (camera.project(at), offset)
    },
    (_, offset, index) => strips.items()[index].color_at(offset, light, pixel_size),
  )
}

fn Strip.of(stitch: Stitch, time: F64) -> Strip {
  freshness = saturate(1 - F32(time - stitch.sewn_at) / lasting_seconds)
  Strip { from: stitch.from, to: stitch.to, seed_share: stitch.seed_share, freshness }
}

fn Strip.has_two_strands(self) -> Bool { 0 < @seed_share < 1 }

// An old ribbon wears down to a thread, which keeps its color where a wide, faint one would be
// muddy.
fn Strip.half_width(self) -> F32 {
  (if @has_two_strands() { widest_of_two } else { widest }) * mix(0.16, 1, @freshness.powi(4))
}

// A corner's place in the garden, and its offset from the ribbon's middle.
fn Strip.corner(self, corner: Size, pixel_size: F32) -> (Vec2, F32) {
  knot = if corner < 2 { @from } else { @to }
  offset = (@half_width() + pixel_size) * (if corner % 2 == 0 { -1 } else { 1 })
  (knot.at + knot.across * offset, offset)
}

fn Strip.color_at(self, offset: F32, light: Light, pixel_size: F32) -> Rgba {
  // A hem would hide a thin strand, and two strands show their own edges.
  edge = if @has_two_strands() { 0 } else { smoothstep(0.55, 1, abs(offset) / @half_width()) }
  hem = edge * smoothstep(0.6, 0.9, @freshness)
  sheen = 0.8 + sin(@freshness * 450) * 0.15 + light.night * 0.25
  cover = saturate((@half_width() - abs(offset)) / pixel_size + 0.5)
  (@strands_at(offset, pixel_size) * sheen * (1 - hem * 0.75)).with_alpha(
    cover * smoothstep(0, 0.5, @freshness)
  )
}

// The gold strand lies along one edge and the red along the other. A pixel that has some of each
// gets their share of both.
fn Strip.strands_at(self, offset: F32, pixel_size: F32) -> Rgb {
  seam = @half_width() * (@seed_share * 2 - 1)
  middle = offset.clamp(-@half_width(), @half_width())
  (low, high) =
    (max(middle - pixel_size / 2, -@half_width()), min(middle + pixel_size / 2, @half_width()))
  tint(saturate((seam - low) / (high - low)))
}

// Of 600 places across a ribbon that's that many seconds old, how many are gold and how many red.
fn strands_of(seed: Int, seconds: F64) -> (Int, Int) {
  knot = Knot { at: Vec2.zero(), across: vec2(0, 1) }
  strip =
    Strip.of(Stitch { from: knot, to: knot, seed_share: F32(seed) / 6, sewn_at: 0.0 }, seconds)
  goldness = List.filled_by(600, k => {
    color = strip.color_at((F32(k) - 299.5) / 300 * strip.half_width(), Light.at(0.0), 0.0001)
    color.g / color.r
  })

  (goldness.count(green => green > 0.5), goldness.count(green => green < 0.05))
}

test "at any age, a ribbon's gold and red strands are as wide as its seed and meat" {
  (seed, seconds) = (each(0..=6), each(0.0, 5.0, 30.0))
  expect strands_of(seed, seconds) == (seed * 100, (6 - seed) * 100)
}
