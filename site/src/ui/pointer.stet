// What a mouse or a finger does in the garden.
import shading { Vec2 }
import extra/gestures
import ./camera { Camera }
import ./game
import ./touch { Target }

pub var camera = Camera()
var pointers = gestures.Pointers()

// What the pointer went down on, since a griffin may have flown on by the time that it lifts.
var pressed = Target.ground

// The id of the dish that a drag would move.
var held_dish: Int? = none

pub fn resize(canvas: Vec2) { @camera.resize(canvas) }
pub fn bring_into_view(place: Vec2) { @camera.bring_into_view(place) }

fn place_of(event: PointerEvent) -> Vec2 { @camera.place_under(event.x, event.y) }

pub fn press(event: PointerEvent) {
  if event.button != 0 { return }
  @pointers.press(event)
  @pressed = touch.target_at(game.world, place_of(event))
  @held_dish = if @pointers.count() == 1 {
    touch.dish_at(game.world, place_of(event))
  } else {
    none
  }
}

pub fn move(event: PointerEvent) {
  motion = @pointers.move(event) else return
  if @held_dish is some(id) { game.move_dish(id, place_of(event)) } else { @camera.follow(motion) }
}

pub fn lift(event: PointerEvent) {
  if @pointers.lift(event) { game.tap(@pressed, place_of(event)) }
}

pub fn cancel(event: PointerEvent) { @pointers.cancel(event) }

pub fn turn_wheel(event: PointerEvent) { @camera.follow(gestures.wheel(event, always_zooms: true)) }

pub fn zoom_by(scale: F64) {
  middle = @camera.canvas.to_f64() / 2.0
  @camera.follow(gestures.Motion { x: middle.x, y: middle.y, scale })
}
