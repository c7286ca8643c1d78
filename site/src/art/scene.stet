// Draws the whole picture, from the ground up.
import browser
import graphics { Frame }
import shading { Camera2d, Rgb, Vec2, black }
import ./ground
import ./light { Light }
import ./paint { Paint }
import ./palace

pub fn draw(canvas: HTMLCanvasElement, camera: Camera2d, seconds: F64) {
  frame = Frame.new(canvas)
  (light, pixel_size) = (Light.at(seconds), camera.size.y / F32(frame.height))
  frame.render_to_screen(black, (edit pass) => {
    pass.camera = camera
    pass.fill(pixel => backdrop(pixel.position_2d(), light, pixel_size))
  })
}

fn backdrop(at: Vec2, light: Light, pixel_size: F32) -> Rgb {
  var paint = Paint(pixel_size)
  ground.paint_ground(edit paint, at, light.time)
  palace.behind(paint.under(light.on_scenery()).rgb(), at, light, pixel_size)
}
