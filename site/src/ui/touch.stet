// What a touch at a place in the garden is aimed at.
import shading { Vec2 }
import ../garden/world { World }
import ../rules/banquet { Seat }

pub type Target = griffin(Seat) | dish(id: Int) | ground

pub fn target_at(world: World, at: Vec2) -> Target {
  if world.dish_near(at) is some(id) { return :dish(id) }
  if world.griffin_near(at) is some(seat) { :griffin(seat) } else { :ground }
}
