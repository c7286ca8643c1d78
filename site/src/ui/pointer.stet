// What a mouse or a finger does in the garden.
import shading { Vec2 }
import extra/gestures
import ./camera { Camera }
import ./game
import ./touch { Target }

pub var camera = Camera()
var pointers = gestures.Pointers()

// What the pointer went down on, since a griffin may have flown on by the time that it lifts.
var pressed = Target.ground

// The id of the dish that a drag would move.
var held_dish: Int? = none

// Where a mouse or a pen is over the canvas. A finger can't hover, so its dish is remembered.
var hover: (F64, F64)? = none
var touched_dish: Int? = none

live hovered_dish = if @hover is some((x, y)) {
  touch.dish_at(game.world, @camera.place_under(x, y))
} else {
  none
}

pub live dish_pointed_at = @held_dish else @hovered_dish else @touched_dish

action linger_on(dish: Int?) {
  restart if running

  @touched_dish = dish
  await sleep(3s)
  @touched_dish = none
}

pub fn resize(canvas: Vec2) { @camera.resize(canvas) }
pub fn bring_into_view(place: Vec2) { @camera.bring_into_view(place) }

fn place_of(event: PointerEvent) -> Vec2 { @camera.place_under(event.x, event.y) }

pub fn press(event: PointerEvent) {
  if event.button != 0 { return }
  @pointers.press(event)
  @pressed = touch.target_at(game.world, place_of(event))
  @held_dish = if @pointers.count() == 1 {
    touch.dish_at(game.world, place_of(event))
  } else {
    none
  }
}

pub fn move(event: PointerEvent) {
  @hover = if event.touch { none } else { (event.x, event.y) }
  motion = @pointers.move(event) else return
  if @held_dish is some(id) { game.move_dish(id, place_of(event)) } else { @camera.follow(motion) }
}

pub fn lift(event: PointerEvent) {
  is_tap = @pointers.lift(event)
  if is_tap { game.tap(@pressed, place_of(event)) }

  // A tap may have just served a dish.
  if event.touch or event.pen {
    linger_on(if is_tap { touch.dish_at(game.world, place_of(event)) } else { @held_dish })
  }

  @held_dish = none
}

pub fn cancel(event: PointerEvent) {
  @pointers.cancel(event)
  @held_dish = none
}

pub fn leave() { @hover = none }

pub fn turn_wheel(event: PointerEvent) { @camera.follow(gestures.wheel(event, always_zooms: true)) }

pub fn zoom_by(scale: F64) {
  middle = @camera.canvas.to_f64() / 2.0
  @camera.follow(gestures.Motion { x: middle.x, y: middle.y, scale })
}
