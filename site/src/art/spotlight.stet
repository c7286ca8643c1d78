// Shows off the griffin that the player is watching, with a mark in the garden and a portrait.
import browser
import gpu
import graphics { Frame, RenderPass }
import shading { Camera2d, Quad, Rgba, Vec2, abs, cos, saturate, smoothstep, srgb, vec2 }
import ../garden/layout { inches_per_unit }
import ../rules/dish { sight }
import ./anatomy
import ./figure { Figure }
import ./light { Light }
import ./paint { Paint, ivory }
import ./shapes { angle_of, circle, ellipse }

const sight_radius = F32(sight) / inches_per_unit
const backdrop = (srgb(0x2c4a80), srgb(0x0f1126))

// It has a ring at its feet, and a dotted one as far out as it can see from `eye`.
pub fn draw_mark(edit pass: RenderPass, figure: Figure, eye: Vec2, pixel_size: F32) {
  pass.draw_quads(
    gpu.Buffer.of([figure]),
    :premultiplied,
    _ => Quad.square(eye, sight_radius + 1),
    (pixel, marked) => mark_at(pixel.position_2d(), marked, eye, pixel_size),
  )
}

fn mark_at(at: Vec2, figure: Figure, eye: Vec2, pixel_size: F32) -> Rgba {
  var paint = Paint(pixel_size)
  dots = saturate(cos(angle_of(at - eye) * 160) * 2)
  paint.wash(abs(circle(at, eye, sight_radius)) - 0.12, ivory, dots * 0.35)
  paint.fill(abs(ellipse(at, figure.shadow, vec2(5, 2) * figure.unit())) - 0.2, ivory)
  paint.color
}

// A small griffin is shown from closer up, but not so close that it isn't seen to grow.
pub fn draw_portrait(canvas: HTMLCanvasElement, figure: Figure) {
  frame = Frame.new(canvas)
  size = vec2(F32(frame.width) / F32(frame.height), 1) * 12.5
  pixel_size = size.y / F32(frame.height)
  sitter = Figure {
    ..figure,
    feet: vec2(0, figure.lift * -0.5),
    shadow: Vec2.zero(),
    facing: 1,
    scale: 1.1 / figure.body.extent().pow(0.7),
  }

  frame.render_to_screen(backdrop.1, (edit pass) => {
    pass.camera = Camera2d { top_left: vec2(-0.5, -5) - size / 2, size }
    pass.fill(
      pixel => backdrop.0.mix(
        backdrop.1,
        smoothstep(0, 13, (pixel.position_2d() + vec2(0.5, 3)).length()),
      )
    )
    anatomy.draw(edit pass, [sitter], Light { time: 0, night: 0 }, pixel_size)
  })
}
