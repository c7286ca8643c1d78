// The page's state. It's all on the CPU, so nothing is lost if the browser takes the GPU away.
import shading { Vec2, direction }
import storage
import widgets/toasts
import ../garden/adult { Adult }
import ../garden/court { Court }
import ../garden/kitchen { Menu }
import ../garden/world { World }
import ../rules/banquet { Seat, max_dishes, seat_count }
import ../rules/food { Mixture }
import ./touch { Target }

// A hidden tab gets no frames, and the garden waits for it.
const longest_frame_seconds = 0.25

pub table Pace | speed: F64 {
  paused       | 0.0
  normal       | 1.0
  hurried      | 4.0
}

// The world has the court that's in play. It's saved as it changes, and follows other tabs' saves.
live saved = storage.slot("court", Court(), shows_notice: false, on.outside_change: follow_saved())
pub live is_unsaved = @saved.has_failed

pub var world = opening_world(@saved.value)
pub var mixture = Mixture.venison
pub var watched: Seat = 10

// How many wishes this garden has granted, since one that was granted elsewhere isn't celebrated.
pub var celebrations = 0

pub var pace: Pace = if Window.matches_media("(prefers-reduced-motion: reduce)") {
  :paused
} else {
  :normal
}

// ## The Queen

fn opening_world(court: Court) -> World {
  var opening = World.under_way()
  opening.replace_court(court)
  opening
}

fn follow_saved() { @world.replace_court(@saved.value) }

// A frozen tab hears of no saves.
task follow_on_waking {
  loop {
    await Window.wait_for(["visibilitychange"])
    @saved.read_again()
    follow_saved()
  }
}

// They go in the newest saved book, which may be ahead of this tab's.
fn enter(arrived: [Adult]) {
  if @saved.change(court => court.receive_all(arrived)) { @celebrations += 1 }
  follow_saved()
}

pub fn start_again() {
  @world.replace_court(Court())
  @saved.set(Court())
}

// ## Time

pub fn advance(seconds: F64) {
  arrivals = @world.court.arrivals
  @world.run(F32(seconds.clamp(0.0, longest_frame_seconds) * @pace.speed))
  if @world.court.arrivals != arrivals { enter(@world.court.entered_after(arrivals)) }
}

pub fn toggle_pace(choice: Pace) {
  @pace = if @pace == choice { :normal } else { choice }
}

// ## Dishes

pub fn pick(choice: Mixture) { @mixture = choice }
fn serve(at: Vec2) { @world.serve(@mixture, at) }

pub fn pick_next(step: Int) {
  @mixture = Mixture.all.get(Int(@mixture) + step) else @mixture
}

pub fn serve_near_watched() {
  bearing = F32(Random.below(360)).to_radians()
  serve(@world.griffins[@watched].flight.at + direction(bearing) * 18)
}

pub fn move_dish(id: Int, to: Vec2) { @world.move_dish(id, to) }
pub fn clear_dishes() { @world.clear_dishes() }
pub fn change_menu(menu: Menu) { @world.change_menu(menu) }

pub live can_undo = not @world.banquet.swept.is_empty()

pub fn undo_clear() {
  left_out = @world.undo_clear()
  if @can_undo {
    toasts.show("The garden is full. Undo will work once there's room.", kind: :warning)
  } else if left_out > 0 {
    toasts.show(
      "The garden holds {max_dishes} dishes, so {left_out} of yours didn't come back.",
      kind: :warning,
    )
  }
}

// ## Griffins

pub fn watch_next(step: Int) { @watched = (@watched + step).floor_mod(seat_count) }

// ## Taps

pub fn tap(target: Target, at: Vec2) {
  match target {
    :griffin(seat) => @watched = seat
    :dish(id) => @world.toggle_cover(id)
    :ground => serve(at)
  }
}
