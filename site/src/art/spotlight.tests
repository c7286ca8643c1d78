import ../garden/world { World }

test "the dotted ring is drawn where a griffin's sight ends" {
  (figure, eye) = (Figure.in_seat(World(:closed), 0), vec2(10, 20))
  shows =
    [45.5, 46.0, 46.5].map(units => mark_at(eye + vec2(F32(units), 0), figure, eye, 0.1).a > 0.2)
  expect shows == [false, true, false]
}
