// The keyboard's pointer in the garden. The arrows move it, Shift drags, and Enter taps.
import shading { Vec2, vec2 }
import ../garden/layout
import ./game
import ./pointer
import ./touch

// This is less than a bowl's radius, so it can't step over a dish.
const stride: F32 = 2

var last_moved_to = vec2(0, 20)
var held_dish: Int? = none

// A zoom or a drag of the ground pushes it along, so that Enter never acts out of sight.
live at = pointer.camera.nearest_in_view(@last_moved_to)

pub live dish_aimed_at = touch.dish_at(game.world, @at)

pub fn press(event: KeyEvent) {
  if event.ctrl or event.alt or event.meta { return }
  if not event.shift or (event.key == "Shift" and not is_dish_waiting()) { @held_dish = none }
  match event.key {
    "ArrowLeft" => step(vec2(-1, 0), event.shift)
    "ArrowRight" => step(vec2(1, 0), event.shift)
    "ArrowUp" => step(vec2(0, -1), event.shift)
    "ArrowDown" => step(vec2(0, 1), event.shift)
    "Enter" => if not event.repeat { game.tap(touch.target_at(game.world, @at), @at) }
    else => return
  }

  event.prevent_default()
}

// While the crosshair crosses a path or a nest, the dish that it drags waits on the nearest grass.
// It couldn't be picked up again from here, so a fresh press of Shift keeps hold of it.
fn is_dish_waiting() -> Bool {
  id = @held_dish else return false
  dish = game.world.banquet.dish(id) else return false
  dish.at == layout.spot_for_dish(@at) and dish.at != layout.to_spot(@at)
}

fn step(way: Vec2, is_dragging: Bool) {
  if is_dragging and @held_dish is none { @held_dish = touch.dish_at(game.world, @at) }
  @last_moved_to = @at + way * stride
  pointer.bring_into_view(@last_moved_to)
  if @held_dish is some(id) { game.move_dish(id, @at) }
}

pub view Crosshair() {
  live pixel = pointer.camera.pixel_of(@at)

  <div class="crosshair" style.left="{@pixel.x}px" style.top="{@pixel.y}px"></div>
}
