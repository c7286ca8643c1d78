// Which part of the garden the canvas shows.
import shading { Camera2d, Vec2, vec2 }
import extra/gestures { Motion }

// The garden and the palace behind it fill this rectangle.
const whole_center = vec2(0, -11)
const whole_size = vec2(166, 126)

pub const most_zoom: F32 = 4

// `canvas` is the canvas's size in the page's pixels.
pub type Camera {
  pub readonly canvas: Vec2 = whole_size,
  center: Vec2 = whole_center,
  chosen_zoom: F32? = none,
}

pub fn Camera.new() -> Camera { Camera {} }

pub fn Camera.resize(edit self, canvas: Vec2) {
  @canvas = canvas.max(vec2(1, 1))
  @keep_garden_in_view()
}

// A zoom of 1 shows everything. That's too small on an upright phone, which starts closer.
pub fn Camera.zoom(self) -> F32 {
  @chosen_zoom else (if @canvas.x < 500 { 1.7 } else { 1 })
}

fn Camera.units_per_pixel(self) -> F32 { (whole_size / @canvas).max_abs_component() / @zoom() }

pub fn Camera.shown(self) -> Camera2d {
  size = @canvas * @units_per_pixel()
  Camera2d { top_left: @center - size / 2, size }
}

pub fn Camera.place_under(self, x: F64, y: F64) -> Vec2 {
  @shown().top_left + vec2(F32(x), F32(y)) * @units_per_pixel()
}

pub fn Camera.pixel_of(self, place: Vec2) -> Vec2 {
  (place - @shown().top_left) / @units_per_pixel()
}

// The nearest place that shows, with a little room round it.
pub fn Camera.nearest_in_view(self, place: Vec2) -> Vec2 {
  leeway = @shown().size / 2 - 3
  place.max(@center - leeway).min(@center + leeway)
}

pub fn Camera.bring_into_view(edit self, place: Vec2) {
  @center += place - @nearest_in_view(place)
  @keep_garden_in_view()
}

// Pans and zooms, so that what was under the gesture stays under it.
pub fn Camera.follow(edit self, motion: Motion) {
  held = @place_under(motion.x - motion.dx, motion.y - motion.dy)
  @chosen_zoom = (@zoom() * F32(motion.scale)).clamp(1, most_zoom)
  @center += held - @place_under(motion.x, motion.y)
  @keep_garden_in_view()
}

fn Camera.keep_garden_in_view(edit self) {
  slack = (whole_size - @shown().size).max(Vec2.zero()) / 2
  @center = @center.max(whole_center - slack).min(whole_center + slack)
}
