import ../garden/layout

fn camera_on(width: F32, height: F32) -> Camera {
  var camera = Camera()
  camera.resize(vec2(width, height))
  camera
}

test "zooming keeps the place under the pointer still" {
  var camera = camera_on(830, 630)
  expect (camera.place_under(215.0, 470.0) - vec2(-40, 20)).length() < 0.001

  camera.follow(Motion { x: 215.0, y: 470.0, scale: 2.0 })
  expect (camera.place_under(215.0, 470.0) - vec2(-40, 20)).length() < 0.001
  expect camera.shown().size == vec2(83, 63)
}

test "the garden can't be dragged out of view" {
  var camera = camera_on(830, 630)
  camera.follow(Motion { x: 0.0, y: 0.0, dx: 9000.0, dy: 9000.0, scale: 100.0 })
  expect camera.zoom() == most_zoom and camera.shown().top_left == vec2(-83, -74)

  camera.follow(Motion { x: 700.0, y: 0.0, scale: 0.0 })
  expect camera.shown() == camera_on(830, 630).shown()
}

type Side = Int where 100 <= it <= 4000

test "any place in the garden can be brought into view, on any screen and at any zoom" (
  width: Side,
  height: Side,
  zoom: u8,
  x: i8,
  y: i8,
) {
  var camera = camera_on(F32(width), F32(height))
  camera.follow(Motion { x: 0.0, y: 0.0, scale: F64(zoom) / 50.0 })
  place = vec2(F32(x), F32(y)) / 128 * layout.half_size
  camera.bring_into_view(place)
  pixel = camera.pixel_of(place)
  expect 0 < pixel.x < F32(width) and 0 < pixel.y < F32(height)
  expect (camera.nearest_in_view(place) - place).length() < 0.01
  expect (camera.place_under(F64(pixel.x), F64(pixel.y)) - place).length() < 0.01
}
