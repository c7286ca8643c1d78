// Which part of the garden the canvas shows.
import shading { Camera2d, Vec2, vec2 }

// The garden and the palace behind it fill this rectangle.
const whole_center = vec2(0, -11)
const whole_size = vec2(166, 126)

// `canvas` is the canvas's size in the page's pixels.
pub type Camera { canvas: Vec2 = whole_size, center: Vec2 = whole_center }

pub fn Camera.new() -> Camera { Camera {} }

pub fn Camera.resize(edit self, canvas: Vec2) { @canvas = canvas.max(vec2(1, 1)) }

fn Camera.units_per_pixel(self) -> F32 { (whole_size / @canvas).max_abs_component() }

pub fn Camera.shown(self) -> Camera2d {
  size = @canvas * @units_per_pixel()
  Camera2d { top_left: @center - size / 2, size }
}

pub fn Camera.place_under(self, pixel: Vec2) -> Vec2 {
  @shown().top_left + pixel * @units_per_pixel()
}
