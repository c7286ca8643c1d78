// Draws the ribbons as silk with dark hems, so that a newer one is seen to pass over an older.
import gpu
import graphics { RenderPass }
import shading { Rgba, Vec2, abs, mix, saturate, sin, smoothstep, vec2 }
import ../garden/ribbons { Knot, Stitch, lasting_seconds }
import ./light { Light }
import ./paint { tint }

const widest: F32 = 0.46

// A stitch as the GPU has it. `freshness` goes from 1 when it's sewn to 0 when it's gone.
data Strip { from: Knot, to: Knot, seed_share: F32, freshness: F32 }

pub fn draw(edit pass: RenderPass, stitches: [Stitch], time: F64, light: Light, pixel_size: F32) {
  camera = pass.camera
  strips = gpu.Buffer.of(stitches.map(stitch => Strip.of(stitch, time)))
  pass.draw(
    :triangle_strip,
    4,
    stitches.size,
    :alpha,
    (corner, index) => {
      (at, offset) = strips.items()[index].corner(corner, pixel_size)
      (camera.project(at), offset)
    },
    (_, offset, index) => strips.items()[index].color_at(offset, light, pixel_size),
  )
}

fn Strip.of(stitch: Stitch, time: F64) -> Strip {
  freshness = saturate(1 - F32(time - stitch.sewn_at) / lasting_seconds)
  Strip { from: stitch.from, to: stitch.to, seed_share: stitch.seed_share, freshness }
}

// An old ribbon wears down to a thread, which keeps its color where a wide, faint one would be
// muddy.
fn Strip.half_width(self) -> F32 { widest * mix(0.16, 1, @freshness.powi(4)) }

// A corner's place in the garden, and its offset from the ribbon's middle.
fn Strip.corner(self, corner: Size, pixel_size: F32) -> (Vec2, F32) {
  knot = if corner < 2 { @from } else { @to }
  offset = (@half_width() + pixel_size) * (if corner % 2 == 0 { -1 } else { 1 })
  (knot.at + knot.across * offset, offset)
}

fn Strip.color_at(self, offset: F32, light: Light, pixel_size: F32) -> Rgba {
  hem = smoothstep(0.55, 1, abs(offset) / @half_width()) * smoothstep(0.6, 0.9, @freshness)
  sheen = 0.8 + sin(@freshness * 450) * 0.15 + light.night * 0.25
  cover = saturate((@half_width() - abs(offset)) / pixel_size + 0.5)
  (tint(@seed_share) * sheen * (1 - hem * 0.75)).with_alpha(cover * smoothstep(0, 0.5, @freshness))
}

test "each further unit of seed in a bite turns a ribbon from red toward gold" {
  knot = Knot { at: Vec2.zero(), across: vec2(0, 1) }
  goldness = List.filled_by(7, seed => {
    stitch = Stitch { from: knot, to: knot, seed_share: F32(seed) / 6, sewn_at: 0.0 }
    color = Strip.of(stitch, 1.0).color_at(0, Light.at(0.0), 0.1)
    color.g / color.r
  })

  for seed in 1..7 { expect goldness[seed] > goldness[seed - 1] }
  expect goldness[1] < 0.1 and 0.2 < goldness[3] < 0.35 and goldness[5] > 0.45
}
