// The garden that's in play, and the player's choices. It's all on the CPU, so nothing is lost if
// the browser takes the GPU away. None of it outlasts a visit. The book does, and is in
// saving.stet.
import shading { Vec2, direction }
import widgets/toasts
import ../garden/adult { Arrival }
import ../garden/kitchen { Menu }
import ../garden/world { World }
import ../rules/banquet { Seat, max_dishes, seat_count }
import ../rules/food { Mixture }
import ./touch { Target }

// A hidden tab gets no frames, and the garden waits for it.
const longest_frame_seconds = 0.25

pub table Pace | speed: F64 {
  paused       | 0.0
  normal       | 1.0
  hurried      | 4.0
}

pub var world = World.under_way()
pub var mixture = Mixture.venison
pub var watched: Seat = 10

pub var pace: Pace = if Window.matches_media("(prefers-reduced-motion: reduce)") {
  :paused
} else {
  :normal
}

// ## Time

// Returns the griffins that have reached the palace meanwhile.
pub fn advance(seconds: F64) -> List<Arrival> {
  @world.run(F32(seconds.clamp(0.0, longest_frame_seconds) * @pace.speed))
  @world.take_arrivals()
}

pub fn light_fireworks(from: F64) { @world.light_fireworks(from) }

pub fn toggle_pace(choice: Pace) {
  @pace = if @pace == choice { :normal } else { choice }
}

// ## Dishes

pub fn pick(choice: Mixture) { @mixture = choice }
fn serve(at: Vec2) { @world.serve(@mixture, at) }

pub fn pick_next(step: Int) {
  @mixture = Mixture.all.get(Int(@mixture) + step) else @mixture
}

pub fn serve_near_watched() {
  bearing = F32(Random.below(360)).to_radians()
  serve(@world.griffins[@watched].flight.at + direction(bearing) * 18)
}

pub fn move_dish(id: Int, to: Vec2) { @world.move_dish(id, to) }
pub fn clear_dishes() { @world.clear_dishes() }
pub fn change_menu(menu: Menu) { @world.change_menu(menu) }

pub live can_undo = not @world.banquet.undoable.is_empty()

pub fn undo_clear() {
  left_out = @world.undo_clear()
  if @can_undo {
    toasts.show("The garden is full. Undo will work once there's room.", kind: :warning)
  } else if left_out > 0 {
    toasts.show(
      "The garden holds {max_dishes} dishes, so {left_out} of yours didn't come back.",
      kind: :warning,
    )
  }
}

// ## Griffins

pub fn watch_next(step: Int) { @watched = (@watched + step).floor_mod(seat_count) }

// ## Taps

pub fn tap(target: Target, at: Vec2) {
  match target {
    :griffin(seat) => @watched = seat
    :dish(id) => @world.toggle_cover(id)
    :ground => serve(at)
  }
}
