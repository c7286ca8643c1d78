// The page's state. It's all on the CPU, so nothing is lost if the browser takes the GPU away.
import json
import page
import shading { Vec2, direction }
import storage
import widgets/toasts
import ../garden/adult { Adult }
import ../garden/court { Court }
import ../garden/kitchen { Menu }
import ../garden/scribe { Scribe }
import ../garden/world { World }
import ../rules/banquet { Seat, max_dishes, seat_count }
import ../rules/food { Mixture }
import ./touch { Target }

// A hidden tab gets no frames, and the garden waits for it.
const longest_frame_seconds = 0.25

const book_key = "court"
const turn_key = "turn"

pub table Pace | speed: F64 {
  paused       | 0.0
  normal       | 1.0
  hurried      | 4.0
}

// The world has the court that's in play, and the scribe keeps it in step with what's saved. The
// slot is only written to, since it stops following other tabs once a save has been refused.
live slot = storage.slot(book_key, Court(), shows_notice: false)
live other_tabs = storage.watch(book_key, on.outside_change: follow_saved())
var scribe = Scribe(read_saved())
pub live is_unsaved = @slot.has_failed and @scribe.has_changes()

pub var world = opening_world(@scribe.court)
pub var mixture = Mixture.venison
pub var watched: Seat = 10

// How many wishes this garden has granted, since one that was granted elsewhere isn't celebrated.
pub var celebrations = 0

pub var pace: Pace = if Window.matches_media("(prefers-reduced-motion: reduce)") {
  :paused
} else {
  :normal
}

// ## The Queen

fn opening_world(court: Court) -> World {
  var opening = World.under_way()
  opening.replace_court(court)
  opening
}

fn read_saved() -> Court {
  text = Storage.get(:local, book_key) else return Court()
  json.try_decode<Court>(text) else Court()
}

// Griffins go in the newest saved book, which may be ahead of this tab's.
fn update_court(arrived: [Adult]) {
  has_fireworks = @world.court.granted > @scribe.court.granted
  var has_granted = @scribe.catch_up(read_saved())
  for adult in arrived {
    if @scribe.enter(adult) { has_granted = true }
  }

  if has_granted {
    @celebrations += 1
    if not has_fireworks { @world.light_fireworks() }
  }

  @world.replace_court(@scribe.court)
}

fn save(arrived: [Adult] = []) {
  update_court(arrived)
  write()
}

fn write() {
  if not @scribe.has_changes() { return }
  @slot.set(@scribe.court)
  if not @slot.has_failed { @scribe.note_saved() }
}

fn follow_saved() {
  update_court([])
  if @scribe.has_changes() { save_in_turn() }
}

// A frozen tab hears of no saves.
task follow_on_waking {
  loop {
    await Window.wait_for(["visibilitychange"])
    follow_saved()
  }
}

// Every tab hears of a save at the same moment, and if several then saved, only one's entries would
// last. So each asks for a turn, and the last to ask has it. The others ask again when they hear
// its save. The wait is longer than the gaps in a flock, so the rest of one goes in first.
action save_in_turn() {
  restart if running

  ticket = page.uuid()
  if not Storage.set(:local, turn_key, ticket) { return }
  await sleep(400ms)
  if Storage.get(:local, turn_key) == ticket { save() }
}

pub fn start_again() {
  @scribe.start_again(read_saved(), page.uuid())
  @world.replace_court(@scribe.court)
  write()

  // A browser that refuses the empty book may still let go of the old one.
  if @slot.has_failed and Storage.set(:local, book_key, none) { @scribe.note_removed() }
}

// ## Time

pub fn advance(seconds: F64) {
  arrivals = @world.court.arrivals
  @world.run(F32(seconds.clamp(0.0, longest_frame_seconds) * @pace.speed))
  if @world.court.arrivals != arrivals { save(arrived: @world.court.entered_after(arrivals)) }
}

pub fn toggle_pace(choice: Pace) {
  @pace = if @pace == choice { :normal } else { choice }
}

// ## Dishes

pub fn pick(choice: Mixture) { @mixture = choice }
fn serve(at: Vec2) { @world.serve(@mixture, at) }

pub fn pick_next(step: Int) {
  @mixture = Mixture.all.get(Int(@mixture) + step) else @mixture
}

pub fn serve_near_watched() {
  bearing = F32(Random.below(360)).to_radians()
  serve(@world.griffins[@watched].flight.at + direction(bearing) * 18)
}

pub fn move_dish(id: Int, to: Vec2) { @world.move_dish(id, to) }
pub fn clear_dishes() { @world.clear_dishes() }
pub fn change_menu(menu: Menu) { @world.change_menu(menu) }

pub live can_undo = not @world.banquet.swept.is_empty()

pub fn undo_clear() {
  left_out = @world.undo_clear()
  if @can_undo {
    toasts.show("The garden is full. Undo will work once there's room.", kind: :warning)
  } else if left_out > 0 {
    toasts.show(
      "The garden holds {max_dishes} dishes, so {left_out} of yours didn't come back.",
      kind: :warning,
    )
  }
}

// ## Griffins

pub fn watch_next(step: Int) { @watched = (@watched + step).floor_mod(seat_count) }

// ## Taps

pub fn tap(target: Target, at: Vec2) {
  match target {
    :griffin(seat) => @watched = seat
    :dish(id) => @world.toggle_cover(id)
    :ground => serve(at)
  }
}
