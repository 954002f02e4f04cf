// What's on the belt now: the plates that are being loaded, or a round that's going or gone by.
import widgets/toasts
import ./belt { belt_length }
import ./habits { Dish }
import ./play { Departure }
import ./scrolling
import ./track

const call_back_time = 1500ms
const double_press_time = 400ms

// The belt slows down once there are diners to watch.
live lap_milliseconds = if play.is_playing { 3600.0 } else { 8000.0 }

// The plates that are loaded and not yet sent.
pub var loaded: List<Dish> = []

// The belt that was just sent, until it's written down. The diners have no say in it before that,
// so neither this tab nor another can learn anything from it.
pub var departure: Departure? = none
var departed_at = Clock.monotonic()

// The round that the belt shows in place of the loaded plates, and how far it has moved.
pub var shown: Size? = none
pub var moved = 0.0

pub live is_moving = @departure is not none or (@shown is not none and @moved < track.lap)

// The plates of a belt that can still be called back, unless it repeats one in the notebook.
pub live pending_plates = if @shown is none { @departure?.plates } else { none }
pub live round = play.game.rounds.get(try @shown)

// The belt holds on to a round only while that round is drawn.
tested claim (@shown is none) == (@round is none)

pub live can_load = play.is_playing and not @is_moving and @loaded.size < belt_length
pub live can_send = play.is_playing and @round is none and not @loaded.is_empty()

task clear_for_each_puzzle {
  restart on play.booking

  clear()
}

// The puzzle may have ended in another tab.
task unload_at_the_end {
  run while not play.is_playing

  @loaded = []
}

// Another tab may have started the puzzle over.
task drop_an_erased_round {
  run while @shown is not none and @round is none

  run.stop()
  @shown = none
}

// Another tab may end the game just after a belt has set off.
task stop_a_belt_whose_game_is_over {
  run while @departure is some(belt) and not play.game.continues(belt.game)

  write_down()
}

task write_down_as_the_page_closes {
  loop {
    await Window.wait_for(["pagehide"])
    write_down()
  }
}

// Plates that were being loaded make way for a round that's moving, and then come back.
task bring_back_loaded_plates {
  run while @shown is not none and not @is_moving and not @loaded.is_empty()

  // Without this pause, a second or late press that was meant to hurry the round would send them.
  await sleep(1s)
  @shown = none
}

pub fn load(dish: Dish) {
  if not @can_load { return }
  @shown = none
  @loaded.push(dish)
}

pub fn unload(slot: Size) {
  if slot < @loaded.size { _ = @loaded.remove(slot) }
}

pub fn unload_last() {
  if @shown is none { _ = @loaded.pop() }
}

pub fn clear() {
  write_down()
  run.stop()
  @shown = none
  @loaded = []
}

pub fn load_again(plates: [Dish]) {
  clear()
  @loaded = plates
  Window.scroll_into_view("restaurant")
}

// Sends the loaded plates, or brings home those that are moving.
pub fn send_or_hurry() {
  if @is_moving {
    write_down()
    run.stop()
    @moved = track.lap
  } else if @can_send {
    set_off()
  }
}

// The second half of a double click mustn't end the chance to call the belt back.
pub fn press_send_button() {
  if @departure is not none and Clock.monotonic() - @departed_at < double_press_time { return }
  send_or_hurry()
}

fn set_off() {
  @departure = play.depart(@loaded) else return
  @departed_at = Clock.monotonic()
  repeated = play.game.rounds.find_where(earlier => earlier.plates == @loaded)
  if repeated is some(index) {
    toasts.show("That's the same as belt {index + 1}, so it's free.")
  }

  @loaded = []
  run(repeated)
  if @moved == track.lap { write_down() } else { write_down_in_time() }
}

pub fn call_back() {
  // The notebook, the score, the cards and the crosses are all in the save, and this leaves it be.
  claim never uses Storage

  belt = @departure.take() else return
  scrolling.hold_still()
  run.stop()
  @shown = none
  @loaded = belt.plates
  toasts.show("Called back. That one was free.")
}

// This goes by the clock, since a hidden tab has no frames.
action write_down_in_time() {
  restart if running

  await sleep(call_back_time)
  write_down()
}

// Puts the belt that was just sent, if any, in the notebook for good. If that's refused, its plates
// are loaded again.
pub fn write_down() {
  belt = @departure.take() else return
  @shown = play.write_down(belt)
  if @shown is none {
    run.stop()
    if play.is_playing { @loaded = belt.plates }
  }
}

// Shows a recorded round going once round the loop.
pub fn watch(index: Size) {
  run(index)
  Window.scroll_into_view("restaurant")
}

action run(index: Size?) {
  restart if running

  scrolling.hold_still()
  @shown = index
  @moved = if Window.matches_media("(prefers-reduced-motion: reduce)") { track.lap } else { 0.0 }
  started = await Window.next_frame()
  while @moved < track.lap {
    now = await Window.next_frame()

    // A timer can be late, and no plate may come out before the diners have had their pick.
    if now - started >= F64(call_back_time.ms()) { write_down() }
    @moved = track.lap * min((now - started) / @lap_milliseconds, 1.0)
  }
}
