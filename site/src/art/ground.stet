// The ground, as it's seen from above: paving, four lawns in their hedges, and the water.
import shading { Rgb, Vec2, abs, cos, direction, fract, noise, sin, smoothstep, srgb, vec2 }
import ../garden/layout { half_size, lawn_offset, pool_radius }
import ./paint { Paint, ink, ivory }
import ./shapes { angle_of, blend, cell_random, circle, ellipse, rectangle, repeat }

const deep_grass = srgb(0x14503f)
const bright_grass = srgb(0x27734c)
const wild_grass = srgb(0x103c38)
const leaf = srgb(0x4c9c5a)
const hedge_side = srgb(0x0b3028)
const paving = srgb(0x6b7399)
const cornflower = srgb(0x8fb5ff)
const lilac = srgb(0xd7a8f0)
pub const marble = srgb(0xe6dfe0)
pub const water = srgb(0x1288ab)
pub const foam = srgb(0xa6f2ee)

pub fn paint_ground(edit paint: Paint, at: Vec2, time: F32) {
  grounds = rectangle(at, vec2(0, -2), half_size + vec2(1, 3))
  lawn = lawn_edge(at)
  if grounds > 0 or lawn < 0 {
    paint.fill(
      -1,
      if lawn < 0 { mown_grass(at) } else { wild_grass * (0.8 + noise(at * 0.15) * 0.5) },
    )
    paint_flower(edit paint, at)
  } else {
    paint_paving(edit paint, at)
  }

  paint.outline(abs(grounds) - 0.45, marble * 0.7)
  if abs(lawn) < 3 { paint_hedge(edit paint, at) }
  if water_edge(at) < 2 { paint_water(edit paint, at, time) }
}

// ## Lawns

// Each lawn has its corners cut away, for the fountain's court and for the lanterns.
fn lawn_edge(at: Vec2) -> F32 {
  folded = at.abs()
  plot = rectangle(folded, lawn_offset, vec2(34, 18.5)) - 0.5
  corners = circle((folded - lawn_offset).abs(), vec2(36, 20.5), 6)
  -blend(-plot, min(corners, at.length() - pool_radius - 7), 1)
}

fn mown_grass(at: Vec2) -> Rgb {
  from_nest = at.abs() - lawn_offset
  rosette = from_nest.length() * (1 - abs(cos(angle_of(from_nest) * 4)) * 0.1)
  stripes = smoothstep(-0.15, 0.15, sin(rosette * 0.75))
  deep_grass.mix(
    bright_grass,
    stripes * 0.22 + noise(at * 0.07) * 0.5 + noise(at * vec2(3.1, 1.3)) * 0.14,
  )
}

// Flowers are strewn as in a tapestry, with at most one in each cell of a grid.
fn paint_flower(edit paint: Paint, at: Vec2) {
  cell = at / 3.4
  luck = cell_random(cell)
  if luck > 0.36 { return }

  jitter = vec2(fract(luck * 37), fract(luck * 91)) - 0.5
  near = (cell.map(fract) - 0.5) * 3.4 + jitter * 1.4
  sprig = vec2(abs(near.x), near.y - 0.75).rotate(direction(0.7))
  paint.wash(ellipse(sprig, vec2(0.45, 0), vec2(0.45, 0.13)), leaf, 0.6)
  if luck > 0.22 { return }

  petals = near.length() - 0.3 - cos(angle_of(near) * 5 + luck * 99) * 0.08
  paint.wash(
    petals,
    if luck < 0.09 { cornflower } else if luck < 0.15 { lilac } else { ivory },
    0.7,
  )
  paint.fill(near.length() - 0.09, leaf)
}

// The same band is painted three times, as the hedge's shadow, its side and its top.
fn paint_hedge(edit paint: Paint, at: Vec2) {
  leaves = noise(at * 2.2)
  half_width = 0.75 + leaves * 0.25
  paint.wash(abs(lawn_edge(at - vec2(0.6, 0.9))) - half_width, ink, 0.4)
  paint.fill(abs(lawn_edge(at - vec2(0, 0.3))) - half_width, hedge_side * (0.7 + leaves))
  paint.fill(abs(lawn_edge(at + vec2(0, 0.6))) - half_width, bright_grass.mix(leaf, leaves))
}

// ## Stone and water

fn paint_paving(edit paint: Paint, at: Vec2) {
  tile = vec2(at.x + at.y, at.x - at.y) / 3
  paint.fill(-1, paving * (0.82 + cell_random(tile) * 0.3))
  paint.wash(min(abs(repeat(tile.x, 1)), abs(repeat(tile.y, 1))) * 2 - 0.05, ink, 0.3)
}

// The pool is a star of two squares, and a channel runs from it along each path.
fn water_edge(at: Vec2) -> F32 {
  (center, square) = (Vec2.zero(), vec2(0.75, 0.75) * pool_radius)
  star = min(rectangle(at, center, square), rectangle(at.rotate(direction(0.7854)), center, square))
  channels = min(rectangle(at, center, vec2(72, 0.6)), rectangle(at, center, vec2(0.6, 41)))
  basins = min(circle(at.abs(), vec2(73, 0), 2.4), circle(at.abs(), vec2(0, 42), 2.4))
  min(star - 0.3, min(channels, basins))
}

fn paint_water(edit paint: Paint, at: Vec2, time: F32) {
  edge = water_edge(at)
  swell = noise(at * 0.6 + direction(time * 0.3))
  ripples = smoothstep(0.6, 1, sin(at.length() * 2.6 - time * 2.2 + swell * 5))
  paint.outline(edge - 0.55, marble * 0.8)
  paint.outline(edge, (water * (0.7 + swell * 0.6)).mix(foam, ripples * 0.22))
  paint.wash(max(edge, -water_edge(at - vec2(0.2, 0.45))), ink, 0.4)
}
