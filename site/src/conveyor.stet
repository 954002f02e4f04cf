// What's on the belt now: the plates that are being loaded, or a round that's going or gone by.
import ./belt { belt_length }
import ./habits { Dish }
import ./play
import ./track

const lap_milliseconds = 3600.0

// The plates that are loaded and not yet sent.
pub var loaded: List<Dish> = []

// The round that the belt shows in place of the loaded plates, and how far it has moved.
pub var shown: Size? = none
pub var moved = 0.0

pub live round = play.game.rounds.get(try @shown)
pub live is_moving = @round is not none and @moved < track.lap
pub live can_load = play.game.outcome == :playing and not @is_moving and @loaded.size < belt_length
pub live can_send = play.game.outcome == :playing and @round is none and not @loaded.is_empty()

pub fn load(dish: Dish) {
  if not @can_load { return }
  @shown = none
  @loaded.push(dish)
}

pub fn unload(slot: Size) {
  if slot < @loaded.size { _ = @loaded.remove(slot) }
}

pub fn clear() {
  run.stop()
  @shown = none
  @loaded = []
}

pub fn load_again(plates: [Dish]) {
  clear()
  @loaded = plates
  Window.scroll_into_view("restaurant")
}

// Sends the loaded plates, or brings home those that are moving. A round is recorded before it
// moves, so stopping the belt can't take it back.
pub fn send_or_hurry() {
  if @is_moving {
    run.stop()
    @moved = track.lap
  } else if @can_send {
    run(play.send(@loaded))
  }
}

// Shows a recorded round going once round the loop.
pub action run(index: Size) {
  restart if running

  @loaded = []
  @shown = index
  @moved = if Window.matches_media("(prefers-reduced-motion: reduce)") { track.lap } else { 0.0 }
  started = await Window.next_frame()
  while @moved < track.lap {
    now = await Window.next_frame()
    @moved = track.lap * min((now - started) / lap_milliseconds, 1.0)
  }
}
