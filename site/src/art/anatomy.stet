// Paints a griffin from the side. It faces right, with its feet at the origin, and y runs down.
import gpu
import graphics { RenderPass }
import shading {
  Rgb, Rgba, Vec2, abs, cos, direction, mix, rgb, saturate, sin, smoothstep, srgb, vec2, white,
}
import ./figure { Figure }
import ./light { Light }
import ./paint { Paint, gold, ink, ivory, red }
import ./shapes { blend, circle, ellipse, rectangle, repeat, stroke }

const tawny = srgb(0xf2754e)
const crimson = srgb(0xa81c34)
const amber = srgb(0xe8901c)
const straw = srgb(0xffe898)
const turquoise = srgb(0x22c8d0)
const violet = srgb(0xa45ce8)
const sapphire = srgb(0x3a6cf0)
const jade = srgb(0x3cc060)

// Limbs on the far side are in the body's shade.
const far_side = rgb(0.68, 0.46, 0.42)

pub fn draw(edit pass: RenderPass, figures: [Figure], light: Light, pixel_size: F32) {
  buffer = gpu.Buffer.of(figures)
  pass.draw_quads(
    buffer,
    :alpha,
    figure => figure.shadow_quad(),
    (pixel, figure) => figure.shadow_at(pixel.uv),
  )
  pass.draw_quads(
    buffer,
    :premultiplied,
    figure => figure.quad(),
    (pixel, figure) => color_at(figure, pixel.position_2d(), light.on_figures(), pixel_size),
  )
}

pub fn color_at(figure: Figure, place: Vec2, light: Rgb, pixel_size: F32) -> Rgba {
  upright = (place - figure.feet) / vec2(figure.facing, 1) / figure.unit()
  var paint = Paint(pixel_size / figure.unit(), line: min(0.15 / figure.unit(), 0.25))
  if figure.lived < 0 {
    paint_egg(edit paint, upright, figure)
  } else {
    paint_griffin(edit paint, upright.rotate(direction(figure.peck * -0.16)), figure)
  }

  paint.under(light)
}

fn paint_griffin(edit paint: Paint, standing: Vec2, figure: Figure) {
  // A sleeping griffin sinks onto its belly, and breathes.
  at = standing - vec2(0, figure.doze * (1.1 + sin(figure.lived * 2.5) * 0.07))

  // A dark haze sets it apart from the ribbons, which have the same colors.
  paint.wash(-1, ink, smoothstep(5.5, 1.5, ((at + vec2(0, 3.2)) * vec2(1, 1.4)).length()) * 0.7)
  paint_wing(edit paint, at - vec2(0.7, -3.3), figure, 0.4, far_side)
  tail = joints_of_tail(figure)
  paint_tail(edit paint, at, tail, figure)
  paint_haunch(edit paint, at - vec2(0.6, -0.05), figure, far_side)
  paint_talon(edit paint, at - vec2(0.6, -0.05), figure, far_side)
  paint_trunk(edit paint, at, figure)
  paint_haunch(edit paint, at, figure, white)
  paint_talon(edit paint, at, figure, white)
  paint_forequarters(edit paint, at, figure)
  paint_wing(edit paint, at - vec2(0.4, -3), figure, 0, white)
  paint_bands(edit paint, at, tail, figure)
}

// Each flock has its own color, for its eggs and its collars.
fn livery(flock: F32) -> Rgb {
  if flock < 1 {
    turquoise
  } else if flock < 2 {
    violet
  } else if flock < 3 {
    sapphire
  } else {
    jade
  }
}

// An egg rocks when it's about to hatch.
fn paint_egg(edit paint: Paint, upright: Vec2, figure: Figure) {
  at = upright.rotate(direction(sin(figure.flap) * smoothstep(-3, 0, figure.lived) * 0.25))
  shell = ellipse(at, vec2(0, -1.8), vec2(1.8, if at.y < -1.8 { 2.7 } else { 1.8 }))
  paint.outline(shell, ivory * (0.85 - at.x * 0.12))
  paint.fill(max(shell, abs(at.y + 1.5 + abs(repeat(at.x, 1.2))) - 0.35), livery(figure.flock))
}

// ## The lion half

fn paint_trunk(edit paint: Paint, at: Vec2, figure: Figure) {
  back = stroke(at, vec2(-1.9, -2.5), vec2(0.8, -2.5), 0.6, 1.1)
  belly = circle(at, vec2(-0.2, -2.3 + figure.body.paunch * 0.4), 0.5 + figure.body.paunch)
  paint.outline(blend(back, belly, 0.5), red.mix(tawny, smoothstep(-2.8, -1, at.y)))
}

// The leg stands under the hip, trails behind in flight, and is tucked up in sleep.
fn paint_haunch(edit paint: Paint, at: Vec2, figure: Figure, shade: Rgb) {
  size = figure.body.haunches / figure.body.frame
  hip = vec2(-1.7 - size * 0.5, -1.7 - size * 0.8)
  knee =
    hip + vec2(0.55, 0.85).mix(vec2(-0.2, 1), figure.lift).mix(vec2(0.9, 0.4), figure.doze) * size
  hock = vec2(hip.x - 0.65 * size, -0.95).mix(hip + vec2(-1.4, 1) * size, figure.lift)
    - vec2(0, figure.doze * 0.6)
  paw = vec2(hip.x - 0.2, -0.3 - figure.doze).mix(hock + vec2(-0.9, 0.3), figure.lift)
  thigh = stroke(at, hip, knee, 1.02 * size.pow(1.2), 0.58 * size)
  shank = min(
    stroke(at, knee, hock, 0.48 * size, 0.33 * size),
    stroke(at, hock, paw, 0.3 * size, 0.3 * size),
  )
  foot = ellipse(at, paw + vec2(0.25 - figure.lift * 0.4, 0), vec2(0.6, 0.34) * size)
  gleam = smoothstep(1.3 * size, 0, (at - hip + vec2(0.1, 0.6) * size).length())
  fur = crimson.mix(red, smoothstep(0.6, -2, at.y)).mix(tawny, gleam * 0.35)
  paint.outline(blend(thigh, min(shank, foot), 0.3), fur * shade)
}

// They go from the rump to the tip.
fn joints_of_tail(figure: Figure) -> [Vec2; 6] {
  size = figure.body.haunches / figure.body.frame
  var joints = [vec2(-1.7 - size * 1.35, -1.9 - size); 6]
  for k in 0..5 {
    curl = sin(F32(k) * 0.55) * (1.6 - max(figure.lift, figure.doze) * 1.2)
    joints[k + 1] = joints[k] - direction(curl + sin(figure.lived * 3 - F32(k) * 0.7) * 0.3) * 0.7
  }

  joints
}

fn paint_tail(edit paint: Paint, at: Vec2, joints: [Vec2; 6], figure: Figure) {
  size = figure.body.haunches / figure.body.frame
  var tail: F32 = 9
  for k in 0..5 {
    tail = min(tail, stroke(at, joints[k], joints[k + 1], 0.16, 0.16))
  }

  paint.outline(tail, red)
  paint.outline(stroke(at, joints[5], joints[5] - vec2(0.6, 0.4) * size, 0.4 * size, 0.05), tawny)
}

// The first is at the tip of the tail, so that a portrait's bands read from left to right. Each has
// an ivory edge, since fur and feathers are red and gold too.
fn paint_bands(edit paint: Paint, at: Vec2, joints: [Vec2; 6], figure: Figure) {
  var shapes = [F32(9); 4]
  for stage in 0..4 {
    if figure.bands[stage].a == 0 { continue }
    (from, to) = (joints[4 - stage], joints[5 - stage])
    (along, offset) = ((to - from).normalize_or_zero(), at - from.mix(to, 0.5))
    on_band = vec2(offset.dot(along), offset.dot(along.perpendicular()))
    shapes[stage] = rectangle(on_band, Vec2.zero(), vec2(0.12, 0.4)) - 0.16
  }

  paint.outline(min(min(shapes[0], shapes[1]), min(shapes[2], shapes[3])) - 0.11, ivory)
  for stage in 0..4 { paint.fill(shapes[stage], figure.bands[stage].rgb()) }
}

// ## The eagle half

fn paint_talon(edit paint: Paint, at: Vec2, figure: Figure, shade: Rgb) {
  ankle = vec2(1.2, -0.25).mix(vec2(2.1, -1.3), max(figure.lift, figure.doze))
  shin = stroke(at, vec2(1, -1.8), ankle, 0.3, 0.16)
  toes = min(
    stroke(at, ankle, ankle + vec2(0.75, 0.2), 0.19, 0.07),
    stroke(at, ankle, ankle + vec2(-0.4, 0.2), 0.16, 0.06),
  )
  paint.outline(min(shin, toes), amber * shade)
}

fn paint_forequarters(edit paint: Paint, at: Vec2, figure: Figure) {
  head = vec2(2.1, -4.9)
    .mix(vec2(2.9, -3.9), figure.lift)
    .mix(vec2(3.1, -2.4), figure.peck)
    .mix(vec2(2.5, -3.2), figure.doze)
  chest = vec2(1.1, -2.5)
  up_neck = (at - chest).dot((head - chest).normalize_or_zero())
  ruff = abs(repeat(at.y + at.x * 0.6, 0.6)) * smoothstep(0.3, -0.6, up_neck)
  neck = stroke(at, chest, head, 1.15, 0.7) - ruff
  paint.outline(neck, gold.mix(ivory, smoothstep(-1, 0.8, up_neck)))
  paint.fill(max(neck - 0.06, abs(up_neck - 0.85) - 0.22), livery(figure.flock))

  // The young have large heads.
  size = 1.5 - figure.body.frame * 0.5
  paint_head(
    edit paint,
    (at - head).rotate(direction(-0.6 * figure.peck - 0.3 * figure.doze)) / size,
    figure.doze,
  )
}

fn paint_head(edit paint: Paint, at: Vec2, doze: F32) {
  paint.outline(stroke(at, vec2(-0.2, -0.7), vec2(-0.8, -1.75), 0.36, 0.04), gold)
  bill = stroke(at, vec2(0.7, 0.1), vec2(1.4, 0.15), 0.46, 0.33)
  paint.outline(
    blend(bill, stroke(at, vec2(1.5, 0.2), vec2(1.62, 0.75), 0.24, 0.02), 0.1),
    amber.mix(gold, saturate(0.5 - at.y * 2)),
  )
  crest = min(
    stroke(at, vec2(0, -0.3), vec2(-1.5, -0.4), 0.55, 0.03),
    stroke(at, vec2(0, 0.2), vec2(-1.35, 0.4), 0.55, 0.03),
  )
  paint.outline(
    blend(ellipse(at, Vec2.zero(), vec2(0.98, 0.88)), crest, 0.15),
    ivory * (0.92 - at.y * 0.12),
  )
  if doze > 0.5 {
    paint.fill(max(abs(circle(at, vec2(0.33, -0.2), 0.27)) - 0.06, -0.15 - at.y), ink)
  } else {
    paint.fill(circle(at, vec2(0.35, -0.12), 0.26), ink)
    paint.fill(circle(at, vec2(0.42, -0.21), 0.08), ivory)
  }
}

// The shoulder is at the origin. A beat squashes the wing toward the body, and then turns it over.
fn paint_wing(edit paint: Paint, from_shoulder: Vec2, figure: Figure, lean: F32, shade: Rgb) {
  size = figure.body.wings / figure.body.frame
  beat = mix(1, cos(figure.flap) * 0.85 + 0.2, figure.lift)
  squash = max(abs(beat), 0.35).copysign(beat)
  droop = (1 - figure.lift) * 0.2 + figure.doze * 0.3 - lean + sin(figure.lived * 2) * 0.04
  at = (from_shoulder / vec2(1, squash)).rotate(direction(droop)) / size

  // The feathers fan out along the arm, from the longest at the wrist to the shortest by the body.
  wrist = vec2(0, -2.2)
  for k in 0..7 {
    inward = F32(k) / 6
    root = wrist * (1 - inward * 0.85)
    tip = root
      - direction(mix(1.25, 0.25 + figure.doze * 0.3, inward) - sin(inward * 3.14) * 0.15) * mix(
        3.4,
        1.7,
        inward * inward,
      )
    color = amber.mix(gold, saturate((at - root).length() * 0.7 - 0.3))
    paint.etch(stroke(at, root, tip, 0.45, 0.24) * size, color * shade)
  }

  coverts = stroke(at, vec2(-0.15, -0.2), wrist - vec2(0.25, 0.1), 0.5, 0.7)
    - abs(repeat(at.y, 0.55)) * saturate(-at.x)
  paint.etch(coverts * size, gold.mix(straw, 0.7) * shade)
}
