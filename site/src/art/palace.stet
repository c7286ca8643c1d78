// The palace along the top of the garden, and the sky behind it.
import shading { Rgb, Vec2, abs, cos, fract, noise, saturate, sin, smoothstep, srgb, vec2 }
import ../garden/layout { palace_y }
import ./light { Light, flame }
import ./paint { Paint, gold, ink, ivory, red }
import ./shapes { blend, cell_random, circle, ellipse, rectangle, repeat, stroke }

const sandstone = srgb(0xe3b9a4)
const turquoise = srgb(0x2db4b8)
const lapis = srgb(0x2b4a9e)
const gloom = srgb(0x35294f)

const day_sky = (srgb(0xf6dcc0), srgb(0x4a8fd0))
const dusk_sky = (srgb(0xff9a56), srgb(0x6a4a9c))
const night_sky = (srgb(0x2a3678), srgb(0x0c1236))

// Within this file, y is 0 at the foot of the palace.
pub fn behind(ground: Rgb, place: Vec2, light: Light, pixel_size: F32) -> Rgb {
  at = place - vec2(0, palace_y)
  if at.y > 1 { return ground }

  var paint = Paint(pixel_size)
  paint_palace(edit paint, at, light)
  beyond = if at.y < 0 { sky(at, light, pixel_size) } else { ground }
  beyond * (1 - paint.color.a) + paint.under(light.on_scenery()).rgb()
}

// ## The sky

fn gradient(colors: (Rgb, Rgb), at: Vec2) -> Rgb {
  colors.0.mix(colors.1, smoothstep(0, -26, at.y))
}

fn sky(at: Vec2, light: Light, pixel_size: F32) -> Rgb {
  air = gradient(day_sky, at)
    .mix(gradient(night_sky, at), light.night)
    .mix(gradient(dusk_sky, at), light.dusk())
  drift = at * vec2(0.05, 0.3) - vec2(light.time * 0.02, 0)
  clouds = smoothstep(0.78, 0.86, noise(drift) + noise(drift * 3.1) * 0.3)
  hills = -at.y - 8 - noise(vec2(at.x * 0.06, 3)) * 7

  var paint = Paint(pixel_size)
  paint.fill(-1, air)
  paint.wash(star(at, light.time), ivory, light.night)
  paint.wash(
    max(circle(at, vec2(57, -19), 2.6), -circle(at, vec2(58.2, -19.7), 2.3)),
    ivory,
    light.night,
  )
  paint.wash(-1, ivory * light.on_scenery(), clouds * (0.5 - light.night * 0.4))
  paint.wash(hills, lapis * light.on_scenery(), 0.55)
  paint.color.rgb()
}

fn star(at: Vec2, time: F32) -> F32 {
  luck = cell_random(at / 3)
  center = vec2(fract(luck * 37), fract(luck * 91)) * 2 + 0.5
  circle((at / 3).map(fract) * 3, center, luck * 0.5 - 0.34 + sin(time * 2 + luck * 99) * 0.04)
}

// ## The building

fn paint_palace(edit paint: Paint, at: Vec2, light: Light) {
  // The night's own tint is divided out, so that the rooms shine through it.
  rooms = gloom.mix(
    flame / light.on_scenery() * (0.8 + noise(vec2(at.x, light.time)) * 0.3),
    saturate(light.night * 3),
  )
  paint_wall(edit paint, at, 9999, 7.5)
  paint_arch(edit paint, vec2(repeat(at.x, 5.2), at.y), 1.6, 5, rooms)

  if abs(at.x) < 22 {
    paint_hall(edit paint, vec2(abs(at.x), at.y), rooms)
  } else if abs(at.x) < 97 {
    tower = vec2(repeat(at.x, 39), at.y)
    paint_pennant(edit paint, tower - vec2(0, -21.5), if at.x < 0 { gold } else { red }, light.time)
    paint_tower(edit paint, tower, rooms)
  }
}

fn paint_hall(edit paint: Paint, at: Vec2, rooms: Rgb) {
  paint_dome(edit paint, at - vec2(0, -13.5), 5.2)
  paint_dome(edit paint, at - vec2(13, -10.5), 3)
  paint_wall(edit paint, at, 18.2, 10.5)
  if at.x < 18 {
    paint_arch(edit paint, vec2(repeat(at.x, 5), at.y), 1.6, 7.2, rooms)
  }

  paint_wall(edit paint, at, 6.5, 13.8)
  paint_arch(edit paint, at, 4.4, 11, lapis.mix(turquoise, saturate(cos(at.x * 6) * cos(at.y * 6))))
  paint_arch(edit paint, at, 2.6, 7.6, rooms)
}

fn paint_tower(edit paint: Paint, at: Vec2, rooms: Rgb) {
  paint_dome(edit paint, at - vec2(0, -13), 3.3)
  paint_wall(edit paint, at, 4.9, 13)
  paint_arch(edit paint, at, 1.9, 5.4, rooms)
  paint_arch(edit paint, vec2(abs(at.x) - 1.8, at.y + 7), 0.8, 3.2, rooms)
}

fn paint_wall(edit paint: Paint, at: Vec2, half_width: F32, height: F32) {
  wall = rectangle(at, vec2(0, -height / 2), vec2(half_width, height / 2))
  frieze = at.y + height - 1
  paint.wash(max(wall - 0.6, abs(at.y + 3.7) - 3.7), ink, 0.25)
  paint.outline(wall, sandstone * (0.85 + cell_random(at / vec2(1.7, 0.8)) * 0.15))
  paint.fill(max(wall, abs(frieze) - 0.5), lapis)
  paint.fill(max(wall, abs(repeat(at.x, 1.3)) + abs(frieze) - 0.36), ivory)
}

// A pointed arch is where two circles overlap.
fn paint_arch(edit paint: Paint, at: Vec2, half_width: F32, height: F32, inside: Rgb) {
  rise = min(at.y + height - half_width * 1.4, 0)
  arch = max(vec2(abs(at.x) + half_width / 2, rise).length() - half_width * 1.5, at.y + 0.3)
  paint.fill(arch - 0.36, ivory)
  paint.outline(arch, inside * (1 + at.y / height * 0.5))
}

fn paint_dome(edit paint: Paint, at: Vec2, radius: F32) {
  bulb = ellipse(at, vec2(0, -radius * 0.5), vec2(radius, radius * 0.8))
  spire = stroke(at, vec2(0, -radius), vec2(0, -radius * 1.7), radius * 0.2, 0.02)
  round = at.x / (abs(at.x) + abs(bulb) + 0.1)
  paint.outline(
    blend(bulb, spire, radius * 0.3),
    turquoise * (0.85 - round * 0.45 + cos(round * 16) * 0.13),
  )
  paint.outline(circle(at, vec2(0, -radius * 1.75), radius * 0.09), gold)
}

fn paint_pennant(edit paint: Paint, at: Vec2, color: Rgb, time: F32) {
  flutter = vec2(0, sin(at.x * 1.6 - time * 4) * at.x * 0.09)
  paint.outline(max(stroke(at + flutter, Vec2.zero(), vec2(4.5, 0), 0.8, 0.02), -at.x), color)
  paint.fill(stroke(at, vec2(0, -1), vec2(0, 4), 0.12, 0.12), ink)
}
