// Dishes are judged here by the code that paints the picture, and not by the shapes that place
// them.
import math { tau }
import ../garden/world { World }
import ../rules/dish { Dish, Spot }
import ./bowls { Bowl }
import ./light { Light }
import ./props { Prop }

// Edges are sharp at this size, and shadows are fainter than this.
const fine_pixel: F32 = 0.001
const solid: F32 = 0.9

fn is_grass(at: Vec2) -> Bool {
  if lawn_edge(at) >= 0 { return false }
  var paint = Paint(fine_pixel)
  paint_hedge(edit paint, at)
  paint_water(edit paint, at, 0)
  nest = Prop { kind: :nest, at: vec2(lawn_offset.x.copysign(at.x), lawn_offset.y.copysign(at.y)) }
  paint.color.a < solid and nest.color_at(at, Light.at(0.0), fine_pixel).a < solid
}

// Points all round a bowl that stands at the origin.
fn bowl_outline() -> List<Vec2> {
  bowl = Bowl.of(Dish { id: 0, mixture: :pie, at: Spot { x: 0, y: 0 } }, 9)
  List.filled_by(72, k => {
    ray = List.filled_by(250, step => direction(F32(k) * tau / 72) * (F32(step) * 0.02))
    ray.last_where(at => bowl.color_at(at, Light.at(0.0), fine_pixel).a > solid)
      else panic("there's no bowl")
  })
}

fn fits(outline: [Vec2], at: Vec2) -> Bool { outline.all(offset => is_grass(at + offset)) }

fn serve_at(edit world: World, x: F32, y: F32) -> Spot {
  world.serve(:pie, vec2(x, y) / 10)
  at = world.banquet.dishes[world.banquet.dishes.size - 1].at
  expect fits(bowl_outline(), layout.from_spot(at))
  at
}

test "a dish that's served on open grass stands just there" {
  var world = World(:closed)
  expect serve_at(edit world, 200, 300) == Spot { x: 200, y: 300 }
}

test "a dish that's served in a channel stands just inside the nearest hedge" {
  var world = World(:closed)
  below = serve_at(edit world, 400, 10)
  expect below.x == 400 and 80 <= below.y <= 110

  beside = serve_at(edit world, -10, -300)
  expect -120 <= beside.x <= -90 and beside.y == -300
}

test "dishes served in a basin, the pool and the sky stand on grass, in the same places each time" {
  var world = World(:whim), answers = List<Spot>()
  for _ in 0..2 {
    for at in [vec2(730, 0), vec2(0, 0), vec2(300, -700)] {
      answers.push(serve_at(edit world, at.x, at.y))
    }

    world.run(1)
  }

  expect answers[2].x > 0 and answers[2].y < 0
  expect answers[..3] == answers[3..]
}

test "a dish that's served in a nest stands beside it" {
  var world = World(:closed)
  expect serve_at(edit world, 390, 235).distance_squared(Spot { x: 390, y: 235 }) < 95 * 95
}

test "a covered dish is on grass at every step of a drag from one lawn to the next" {
  var world = World(:closed)
  world.serve(:pie, vec2(-20, 30))
  world.toggle_cover(0)
  outline = bowl_outline()
  for x in -200..=200 {
    world.move_dish(0, vec2(F32(x) / 10, 30))
    expect fits(outline, layout.from_spot(world.banquet.dishes[0].at))
  }

  expect world.banquet.dishes
    == [Dish { id: 0, mixture: :pie, at: Spot { x: 200, y: 300 }, bites: 48, is_covered: true }]
}

// Whether a bowl would be at least 20 inches clear of all but grass.
fn has_room(outline: [Vec2], at: Vec2) -> Bool {
  (List.filled_by(24, k => direction(F32(k) * tau / 24) * 2)).all(gap => fits(outline, at + gap))
}

// Looks at each inch of the circle that's 30 inches nearer to `wanted` than the dish is.
fn fits_much_nearer(outline: [Vec2], wanted: Vec2, landed: Vec2) -> Bool {
  radius = (landed - wanted).length() - 3
  count = (radius * tau * 10).ceil().to_int_clamped()
  for k in 0..count {
    if fits(outline, wanted + direction(F32(k) * tau / F32(count)) * radius) { return true }
  }

  false
}

fn expect_good_landing(outline: [Vec2], wanted: Spot) {
  at = layout.from_spot(wanted)
  landed = layout.from_spot(layout.spot_for_dish(at))
  expect fits(outline, landed)
  expect landed == at or not has_room(outline, at)
  expect not fits_much_nearer(outline, at, landed)
}

test "wherever a dish is asked for, it stands on grass, there or as near as it fits" (
  wanted: Spot,
) {
  expect_good_landing(bowl_outline(), wanted)
}

test "all over the garden, a dish stands on grass, where it's asked for or as near as it fits" {
  set_time_limit(5m)
  outline = bowl_outline()
  for y in -490..=490 by 14 {
    for x in -784..=784 by 14 { expect_good_landing(outline, Spot { x, y }) }
  }
}
