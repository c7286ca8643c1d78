// Draws the whole picture, from the ground up.
import browser
import gpu
import graphics { Frame, RenderPass }
import shading { Camera2d, Quad, Rgb, Vec2, black }
import ../garden/world { World }
import ../rules/banquet { Seat }
import ./anatomy
import ./bowls { Bowl }
import ./bubbles
import ./figure { Figure }
import ./ground
import ./light { Light }
import ./paint { Paint }
import ./palace
import ./props { Prop }
import ./silk
import ./sparks
import ./spotlight

// These never move, so they're sent to the GPU once.
pub type Scene { props: gpu.Buffer<Prop>, lanterns: gpu.Buffer<Prop> }

pub fn Scene.new() -> Scene {
  Scene { props: gpu.Buffer.of(props.all()), lanterns: gpu.Buffer.of(props.lanterns()) }
}

pub fn Scene.draw(self, canvas: HTMLCanvasElement, camera: Camera2d, world: World, watched: Seat) {
  frame = Frame.new(canvas)
  (light, pixel_size) = (Light.at(world.time), camera.size.y / F32(frame.height))
  frame.render_to_screen(black, (edit pass) => {
    pass.camera = camera
    @draw_scenery(edit pass, light, pixel_size)
    silk.draw(edit pass, world.ribbons.stitches, world.time, light, pixel_size)
    spotlight.draw_mark(
      edit pass,
      Figure.in_seat(world, watched),
      world.griffins[watched].flight.at,
      pixel_size,
    )
    draw_bowls(edit pass, world, light, pixel_size)
    anatomy.draw(edit pass, figures_in(world), light, pixel_size)
    bubbles.draw(edit pass, world, pixel_size)
    sparks.draw(edit pass, world.bursts, world.time, light, pixel_size)
  })
}

fn Scene.draw_scenery(self, edit pass: RenderPass, light: Light, pixel_size: F32) {
  pass.fill(pixel => backdrop(pixel.position_2d(), light, pixel_size))
  pass.draw_quads(
    @props,
    :premultiplied,
    prop => prop.quad(),
    (pixel, prop) => prop.color_at(pixel.position_2d(), light, pixel_size),
  )
  pass.draw_quads(
    @lanterns,
    :add,
    lantern => Quad.square(lantern.at, props.glow_radius),
    (pixel, lantern) => lantern.glow_at(pixel.position_2d(), light),
  )
}

fn backdrop(at: Vec2, light: Light, pixel_size: F32) -> Rgb {
  var paint = Paint(pixel_size)
  ground.paint_ground(edit paint, at, light.time)
  palace.behind(paint.under(light.on_scenery()).rgb(), at, light, pixel_size)
}

fn draw_bowls(edit pass: RenderPass, world: World, light: Light, pixel_size: F32) {
  pass.draw_quads(
    gpu.Buffer.of(world.banquet.dishes.map(dish => Bowl.of(dish, world.age_of_dish(dish.id)))),
    :premultiplied,
    bowl => bowl.quad(),
    (pixel, bowl) => bowl.color_at(pixel.position_2d(), light, pixel_size),
  )
}

pub fn figures_in(world: World) -> List<Figure> {
  figure.seats_from_the_back(world).map(seat => Figure.in_seat(world, seat))
}
