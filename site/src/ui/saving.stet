// Keeps the Queen's book and her progress in the browser's storage, which all tabs share.
//
// A griffin that reaches the palace is handed to `receive`. The scribe catches up with what's saved
// and enters the griffin after that, and the result is written back. The scribe's court is the only
// one in play, so it's both what the page shows and what's saved.
import json
import page
import storage
import ../garden/adult { Arrival }
import ../garden/court { Court }
import ../garden/scribe { Scribe }
import ./game

const book_key = "court"
const turn_key = "turn"

var scribe = Scribe(read_saved())
pub live court = @scribe.court
pub live is_unsaved = @slot.has_failed and @scribe.has_changes()

// ## From the palace to the book

pub fn receive(arrivals: [Arrival]) {
  if arrivals.is_empty() { return }
  fifth = @scribe.court.fifth_among(arrivals)

  var has_granted = @scribe.catch_up(read_saved())
  for arrival in arrivals {
    if @scribe.enter(arrival.adult) { has_granted = true }
  }

  celebrate(has_granted, fifth)
  write_changes()
}

// How many wishes this tab has granted, since one that was granted elsewhere isn't celebrated.
pub var celebrations = 0

// `fifth` is the griffin that filled the count that the player was watching. A frame may be long,
// so fireworks are timed from its arrival. They go up even if another tab turns out to have got
// there first, but the Queen's notice is only for a wish that this tab has granted.
fn celebrate(has_granted: Bool, fifth: Arrival? = none) {
  if has_granted { @celebrations += 1 }
  if has_granted or fifth is not none { game.light_fireworks(fifth?.time else game.world.time) }
}

pub fn start_again() {
  @scribe.start_again(read_saved(), page.uuid())
  write_changes()

  // A browser that refuses the empty book may still let go of the old one.
  if @slot.has_failed and Storage.set(:local, book_key, none) { @scribe.note_removed() }
}

// ## Storage

// The slot is only written to, since it stops following other tabs once a save has been refused.
live slot = storage.slot(book_key, Court(), shows_notice: false)

fn read_saved() -> Court {
  text = Storage.get(:local, book_key) else return Court()
  json.try_decode<Court>(text) else Court()
}

// This replaces whatever is saved, so the scribe must have read that just before.
fn write_changes() {
  if not @scribe.has_changes() { return }
  @slot.set(@scribe.court)
  if not @slot.has_failed { @scribe.note_saved() }
}

// ## Other tabs

live other_tabs = storage.watch(book_key, on.outside_change: follow_saved())

// A frozen tab hears of no saves.
task follow_on_waking {
  loop {
    await Window.wait_for(["visibilitychange"])
    follow_saved()
  }
}

fn follow_saved() {
  catch_up()
  if @scribe.has_changes() { save_in_turn() }
}

fn catch_up() { celebrate(@scribe.catch_up(read_saved())) }

// Every tab hears of a save at the same moment, and if several then saved, only one's entries would
// last. So each asks for a turn, and the last to ask has it. The others ask again when they hear
// its save. The wait is longer than the gaps in a flock, so the rest of one goes in first.
action save_in_turn() {
  restart if running

  ticket = page.uuid()
  if not Storage.set(:local, turn_key, ticket) { return }
  await sleep(400ms)
  if Storage.get(:local, turn_key) != ticket { return }
  catch_up()
  write_changes()
}
