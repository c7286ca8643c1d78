// The things that stand in the garden: trees, lanterns, nests and the fountain.
import shading {
  Quad, Rgb, Rgba, Vec2, abs, fract, noise, random, saturate, sin, smoothstep, srgb, vec2,
}
import ../garden/layout
import ./ground { foam, marble, water }
import ./light { Light, flame }
import ./paint { Paint, ink, ivory }
import ./shapes { angle_of, cell_random, circle, ellipse, rectangle, stroke }

const needles = (srgb(0x0b3a33), srgb(0x3f9468))
const blossom = (srgb(0x8a5aa8), srgb(0xf8c8e0))
const twigs = (srgb(0x4a3230), srgb(0xa08060))
const bronze = srgb(0x5a4638)

pub type Kind = cypress | almond | lantern | nest | fountain

// `at` is where it meets the ground.
pub data Prop { kind: Kind, at: Vec2, scale: F32 = 1 }

// ## Where they stand

// They're in order from the back of the garden to the front.
pub fn all() -> List<Prop> {
  var props = lanterns() + groves()
  props.push(Prop { kind: :fountain, at: vec2(0, 1) })
  for lawn in 0..layout.lawn_count {
    props.push(Prop { kind: :nest, at: layout.lawn_center(lawn) })
  }

  for x in [-62, -52, -27, 27, 52, 62] {
    props.push(Prop { kind: :cypress, at: vec2(F32(x), -47), scale: 0.8 })
  }

  props.sorted_by(prop => prop.at.y)
}

pub fn lanterns() -> List<Prop> {
  var props = List<Prop>()
  for at in [vec2(75, 44), vec2(5.2, 44), vec2(76.6, 9), vec2(10.4, 10.4)] {
    for mirror in [vec2(-1, -1), vec2(1, -1), vec2(1, 1), vec2(-1, 1)] {
      props.push(Prop { kind: :lantern, at: at * mirror })
    }
  }

  props
}

// Trees fill whatever a wide or a tall window shows beyond the garden.
fn groves() -> List<Prop> {
  var trees = List<Prop>()
  for row in 0..16 {
    for column in -14..=14 {
      seed = (row * 40 + column) * 4
      at = vec2(
        F32(column) * 12 + random(seed) * 6 - 3,
        F32(row) * 11.5 + random(seed + 1) * 6 - 44,
      )
      if abs(at.x) < 81.5 and at.y < 59 { continue }
      kind: Kind = if abs(at.x) < 85 and at.y < 59 or random(seed + 2) < 0.6 {
        :cypress
      } else {
        :almond
      }

      trees.push(Prop { kind, at, scale: 0.75 + random(seed + 3) * 0.25 })
    }
  }

  trees
}

// ## How they look

pub fn Prop.quad(self) -> Quad {
  (size, rise): (Vec2, F32) = match @kind {
    :cypress | :almond => (vec2(12, 18), 7)
    :lantern => (vec2(4, 8), 3)
    :nest => (vec2(15, 11), 0)
    :fountain => (vec2(15, 15), 5)
  }

  Quad.rectangle(@at - vec2(0, rise * @scale), size * @scale, 0)
}

pub fn Prop.color_at(self, place: Vec2, light: Light, pixel_size: F32) -> Rgba {
  at = (place - @at) / @scale
  swayed = at + vec2(sin(light.time * 0.9 + @at.x * 0.2) * at.y * at.y * 0.002, 0)
  var paint = Paint(pixel_size / @scale)
  match @kind {
    :cypress => paint_cypress(edit paint, swayed, @at)
    :almond => paint_almond(edit paint, swayed, @at)
    :lantern =>
      paint_lantern(edit paint, at, ivory.mix(flame * 1.5 / light.on_scenery(), light.night))
    :nest => paint_nest(edit paint, at)
    :fountain => paint_fountain(edit paint, at, light.time)
  }

  paint.under(light.on_scenery())
}

pub const glow_radius: F32 = 15

// The light that a lantern adds to what's round it.
pub fn Prop.glow_at(self, place: Vec2, light: Light) -> Rgba {
  pool = smoothstep(glow_radius, 0, ((place - @at) * vec2(1, 1.3)).length())
  halo = smoothstep(5, 0, (place - @at + vec2(0, 4.4)).length())
  flicker = 0.85 + noise(vec2(light.time * 3, @at.x + @at.y)) * 0.3
  flame.with_alpha((pool * pool * 0.11 + halo.powi(4) * 0.4) * flicker * light.night)
}

fn paint_trunk(edit paint: Paint, at: Vec2) {
  paint.wash(ellipse(at, vec2(1.4, 0.2), vec2(3.4, 1.1)), ink, 0.4)
  paint.outline(stroke(at, Vec2.zero(), vec2(0, -5), 0.45, 0.3), bronze)
}

fn paint_cypress(edit paint: Paint, at: Vec2, variety: Vec2) {
  sprays = noise(at * vec2(2, 0.7) + variety)
  crown = stroke(at, vec2(0, -3.6), vec2(0, -14.5), 2.4, 0.1) + (sprays - 0.5) * 0.5
  paint_trunk(edit paint, at)
  paint.outline(crown, needles.0.mix(needles.1, saturate(sprays * 0.7 - at.x * 0.2)))
}

fn paint_almond(edit paint: Paint, at: Vec2, variety: Vec2) {
  clumps = noise(at * 0.8 + variety)
  crown = ellipse(at, vec2(0, -7), vec2(4.6, 3.9)) + (clumps - 0.5) * 1.5
  sunlit = saturate(0.8 - clumps * 0.6 - (at.x + at.y + 7) * 0.09)
  paint_trunk(edit paint, at)
  paint.outline(crown, blossom.0.mix(blossom.1, sunlit))
  petal =
    circle(at.map(fract), vec2(0.5, 0.5), cell_random(at + variety.map(F32.floor)) * 0.6 - 0.3)
  paint.wash(max(crown, petal), ivory, 0.8)
}

fn paint_lantern(edit paint: Paint, at: Vec2, glass: Rgb) {
  paint.wash(ellipse(at, vec2(0.5, 0.2), vec2(1.2, 0.45)), ink, 0.4)
  paint.outline(stroke(at, Vec2.zero(), vec2(0, -6), 0.3, 0.05), bronze)
  paint.outline(ellipse(at, vec2(0, -4.4), vec2(0.75, 0.95)), glass)
  paint.outline(ellipse(at, vec2(0, -5.3), vec2(0.85, 0.25)), bronze)
}

fn paint_nest(edit paint: Paint, at: Vec2) {
  round = at / vec2(6, 3.8)
  weave = noise(vec2(angle_of(round) * 4, round.length() * 16 + sin(angle_of(round) * 7)))
  paint.wash(ellipse(at, vec2(0.6, 0.9), vec2(6.2, 3.8)), ink, 0.4)
  paint.outline(ellipse(at, Vec2.zero(), vec2(5.6, 3.5)) - weave * 0.5, twigs.0.mix(twigs.1, weave))
  paint.wash(ellipse(at, vec2(0, -0.3), vec2(4, 2.1)) - weave * 0.3, ink, 0.6)
}

fn paint_fountain(edit paint: Paint, at: Vec2, time: F32) {
  paint.wash(ellipse(at, vec2(0.4, 0.2), vec2(3.2, 1.4)), ink, 0.3)
  paint.outline(stroke(at, vec2(0, -0.4), vec2(0, -2.5), 1.1, 0.6), marble * 0.6)
  paint_basin(edit paint, at - vec2(0, -3), 3.6)
  paint.outline(rectangle(at, vec2(0, -4.4), vec2(0.35, 1.4)), marble * 0.7)
  paint_basin(edit paint, at - vec2(0, -6), 1.8)

  // Each jet is a row of drops along a parabola, and is mirrored on the other side.
  mirrored = vec2(abs(at.x), at.y)
  for jet in 1..=3 {
    spread = F32(jet) * 2.2
    for drop in 0..7 {
      flown = fract(time * 0.5 + F32(drop) / 7 + spread)
      center = vec2(flown * spread, -6.5 + flown * (flown * (27 - spread) - 20 + spread))
      paint.wash(circle(mirrored, center, 0.24), foam, 1 - flown * flown)
    }
  }
}

fn paint_basin(edit paint: Paint, at: Vec2, radius: F32) {
  paint.outline(ellipse(at, vec2(0, radius * 0.14), vec2(0.9, 0.42) * radius), marble * 0.55)
  paint.outline(ellipse(at, Vec2.zero(), vec2(1, 0.33) * radius), marble)
  paint.fill(ellipse(at, Vec2.zero(), vec2(0.82, 0.22) * radius), water.mix(foam, 0.25))
}
