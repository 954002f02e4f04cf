// What's on the belt now: the plates that are being loaded, or a round that's going or gone by.
import widgets/toasts
import ./belt { belt_length }
import ./habits { Dish }
import ./play
import ./track

// The belt slows down once there are diners to watch.
live lap_milliseconds = if play.is_playing { 3600.0 } else { 8000.0 }

// The plates that are loaded and not yet sent.
pub var loaded: List<Dish> = []

// The round that the belt shows in place of the loaded plates, and how far it has moved.
pub var shown: Size? = none
pub var moved = 0.0

pub live is_moving = @shown is not none and @moved < track.lap
pub live round = play.game.rounds.get(try @shown)

// The belt holds on to a round only while that round is drawn.
tested claim (@shown is none) == (@round is none)

pub live can_load = play.is_playing and not @is_moving and @loaded.size < belt_length
pub live can_send = play.is_playing and @round is none and not @loaded.is_empty()

task clear_for_each_puzzle {
  restart on play.booking

  clear()
}

// The puzzle may have ended in another tab.
task unload_at_the_end {
  run while not play.is_playing

  @loaded = []
}

// Another tab may have started the puzzle over.
task drop_an_erased_round {
  run while @shown is not none and @round is none

  run.stop()
  @shown = none
}

// Plates that were being loaded make way for a round that's moving, and then come back.
task bring_back_loaded_plates {
  run while @shown is not none and not @is_moving and not @loaded.is_empty()

  // Without this pause, a second or late press that was meant to hurry the round would send them.
  await sleep(1s)
  @shown = none
}

pub fn load(dish: Dish) {
  if not @can_load { return }
  @shown = none
  @loaded.push(dish)
}

pub fn unload(slot: Size) {
  if slot < @loaded.size { _ = @loaded.remove(slot) }
}

pub fn unload_last() {
  if @shown is none { _ = @loaded.pop() }
}

pub fn clear() {
  run.stop()
  @shown = none
  @loaded = []
}

pub fn load_again(plates: [Dish]) {
  clear()
  @loaded = plates
  Window.scroll_into_view("restaurant")
}

// Sends the loaded plates, or brings home those that are moving. A round is recorded before it
// moves, so stopping the belt can't take it back.
pub fn send_or_hurry() {
  if @is_moving {
    run.stop()
    @moved = track.lap
  } else if @can_send {
    rounds_before = play.game.rounds.size
    index = play.send(@loaded) else return
    if index < rounds_before {
      toasts.show("That's the same as belt {index + 1}, so it's free.")
    }

    @loaded = []
    run(index)
  }
}

// Shows a recorded round going once round the loop.
pub fn watch(index: Size) {
  run(index)
  Window.scroll_into_view("restaurant")
}

action run(index: Size) {
  restart if running

  @shown = index
  @moved = if Window.matches_media("(prefers-reduced-motion: reduce)") { track.lap } else { 0.0 }
  started = await Window.next_frame()
  while @moved < track.lap {
    now = await Window.next_frame()
    @moved = track.lap * min((now - started) / @lap_milliseconds, 1.0)
  }
}
