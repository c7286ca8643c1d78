fn camera_on(width: F32, height: F32) -> Camera {
  var camera = Camera()
  camera.resize(vec2(width, height))
  camera
}

test "zooming keeps the place under the pointer still" {
  var camera = camera_on(830, 630)
  expect (camera.place_under(215.0, 470.0) - vec2(-40, 20)).length() < 0.001

  camera.follow(Motion { x: 215.0, y: 470.0, scale: 2.0 })
  expect (camera.place_under(215.0, 470.0) - vec2(-40, 20)).length() < 0.001
  expect camera.shown().size == vec2(83, 63)
}

test "the garden can't be dragged out of view" {
  var camera = camera_on(830, 630)
  camera.follow(Motion { x: 0.0, y: 0.0, dx: 9000.0, dy: 9000.0, scale: 100.0 })
  expect camera.zoom() == most_zoom and camera.shown().top_left == vec2(-83, -74)

  camera.follow(Motion { x: 700.0, y: 0.0, scale: 0.0 })
  expect camera.shown() == camera_on(830, 630).shown()
}
