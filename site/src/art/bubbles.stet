// A hungry griffin that has found nothing to eat thinks of what it lacks most, which tells the
// player what to serve.
import gpu
import graphics { RenderPass }
import shading { Quad, Rgba, Vec2, vec2 }
import ../garden/world { World }
import ../rules/banquet { Seat }
import ./figure { Figure }
import ./paint { Paint, gold, ivory, red }
import ./shapes { circle, stroke }

data Bubble { at: Vec2, wants_seed: Bool }

pub fn draw(edit pass: RenderPass, world: World, pixel_size: F32) {
  pass.draw_quads(
    gpu.Buffer.of(world.griffins.filter_map(griffin => Bubble.over(world, griffin.seat))),
    :premultiplied,
    bubble => Quad.square(bubble.at, 3.2),
    (pixel, bubble) => bubble.color_at(pixel.position_2d() - bubble.at, pixel_size),
  )
}

fn Bubble.over(world: World, seat: Seat) -> Bubble? {
  diet = world.banquet.diets[seat]
  if world.griffins[seat].doing is not :resting or not diet.is_hungry() { return none }

  figure = Figure.in_seat(world, seat)
  head = figure.feet + vec2(2.5 * figure.facing, figure.doze * 2.8 - 4.9) * figure.unit()
  Bubble { at: head - vec2(0, 4.2), wants_seed: diet.excess_seed() < diet.excess_meat() }
}

fn Bubble.color_at(self, at: Vec2, pixel_size: F32) -> Rgba {
  var paint = Paint(pixel_size)
  paint.outline(min(circle(at, Vec2.zero(), 1.7), circle(at, vec2(0, 2.35), 0.35)), ivory)
  if @wants_seed {
    paint.etch(stroke(at, vec2(-0.2, 0.25), vec2(0.65, -0.85), 0.75, 0.1), gold)
  } else {
    paint.etch(stroke(at, Vec2.zero(), vec2(0.8, 0.8), 0.12, 0.26), ivory)
    paint.etch(stroke(at, vec2(-0.3, -0.3), vec2(0.25, 0.25), 0.78, 0.4), red)
  }

  paint.color
}
