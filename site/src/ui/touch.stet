// What a touch at a place in the garden is aimed at. It asks the code that paints the picture, so
// it picks what the player sees there.
import shading { Rgba, Vec2, vec2, white }
import ../art/anatomy
import ../art/bowls { Bowl }
import ../art/figure { Figure }
import ../art/light { Light }
import ../garden/layout
import ../garden/world { World }
import ../rules/banquet { Seat }

pub type Target = griffin(Seat) | dish(id: Int) | ground

// A touch that's on nothing may still be a near miss.
pub fn target_at(world: World, at: Vec2) -> Target {
  if griffin_painted_at(world, at) is some(seat) { return :griffin(seat) }
  if dish_at(world, at) is some(id) { return :dish(id) }
  if griffin_near(world, at) is some(seat) { :griffin(seat) } else { :ground }
}

// This looks past any griffins, so that a dish can be dragged out from under them.
pub fn dish_at(world: World, at: Vec2) -> Int? {
  topmost = world.banquet.dishes.last_where(dish => {
    bowl = Bowl.of(dish, settled_seconds)
    (at - bowl.at).length() < bowl.span() and is_solid(bowl.color_at(at, Light.at(0.0), fine_pixel))
  })

  if topmost is some(dish) { dish.id } else { dish_near(world, at) }
}

fn griffin_painted_at(world: World, at: Vec2) -> Seat? {
  figure.seats_from_the_back(world).last_where(
    seat => is_solid(anatomy.color_at(Figure.in_seat(world, seat), at, white, fine_pixel))
  )
}

// Edges are sharp at this size.
const fine_pixel: F32 = 0.001

// By this age a bowl has no ripple round it.
const settled_seconds: F32 = 1

// Shadows and haze are fainter than this.
fn is_solid(color: Rgba) -> Bool { color.a > 0.9 }

// ## Near misses

const touch_radius: F32 = 4

// A tie goes to the newer dish, which is on top.
fn dish_near(world: World, at: Vec2) -> Int? {
  spot = layout.to_spot(at)
  nearest = try world.banquet.dishes.min_by(dish => (dish.at.distance_squared(spot), -dish.id))
  if (layout.from_spot(nearest.at) - at).length() < touch_radius { nearest.id } else { none }
}

fn griffin_near(world: World, at: Vec2) -> Seat? {
  // A touch is aimed at the body, which is above the feet.
  below = at + vec2(0, 2.5)
  nearest = try world.griffins.min_by(
    griffin => layout.to_spot(griffin.flight.feet()).distance_squared(layout.to_spot(below))
  )
  if (nearest.flight.feet() - below).length() < touch_radius { nearest.seat } else { none }
}
