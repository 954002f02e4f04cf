// What's on the belt now: the plates that are being loaded, or a round that's going or gone by.
import widgets/toasts
import ./belt { belt_length }
import ./habits { Dish }
import ./play { Departure }
import ./scrolling
import ./track

const call_back_time = 1500ms
const double_press_time = 400ms

// A belt that the player sends passes through these in order. A round that's watched, or that
// disproves a seating, begins at `going`, and any plates that were being loaded wait for it.
type State =
  | loading(plates: List<Dish>)
  // It can still be called back, and isn't written down. The diners have no say in it yet, so
  // neither this tab nor another can learn anything from it. It may repeat a round in the notebook.
  | departing(departure: Departure, sent_at: MonotonicTime, repeats: Size?)
  | going(index: Size, waiting: List<Dish>)
  | home(index: Size, waiting: List<Dish>)

var state = State.loading([])

// How far the belt has moved in its latest lap. This is only for drawing it.
pub var moved = 0.0

// The belt slows down once there are diners to watch.
live lap_milliseconds = if play.is_playing { 3600.0 } else { 8000.0 }

// The belt shows at most one of these three: the plates that are being loaded, those of a new belt
// that isn't written down yet, or a round from the notebook.
pub live loaded: List<Dish> = if @state is :loading(plates) { plates } else { [] }
pub live pending_plates = if @state is :departing(belt, _, none) { some(belt.plates) } else { none }
pub live round = play.game.rounds.get(try @shown)

// That round's place in the notebook.
live shown: Size? = match @state {
  :loading(_) => none
  :departing(_, _, repeats) => repeats
  :going(index, _) | :home(index, _) => index
}

// The belt holds on to a round only while that round is drawn.
tested claim (@shown is none) == (@round is none)

// The plates that the player has loaded, whether they're on the belt or waiting for it.
live unsent: List<Dish> = match @state {
  :loading(plates) | :going(_, plates) | :home(_, plates) => plates
  :departing(_, _, _) => []
}

pub live is_moving = @state is :departing(_, _, _) | :going(_, _)
pub live can_load = play.is_playing and not @is_moving and @unsent.size < belt_length
pub live can_clear = not @unsent.is_empty()
pub live can_send = play.is_playing and not @loaded.is_empty()
pub live can_call_back = @state is :departing(_, _, _)

pub fn is_showing(index: Size) -> Bool { @shown == index }

// While the curtain is down, what came back from a round is kept from the player until it's home.
pub fn is_on_its_way(index: Size) -> Bool { play.is_playing and @is_moving and is_showing(index) }

task clear_for_each_puzzle {
  restart on play.booking

  clear()
}

// The puzzle may have ended in another tab.
task unload_at_the_end {
  run while not play.is_playing

  if edit @state is :loading(plates) | :going(_, plates) | :home(_, plates) { plates.clear() }
}

// Another tab may have started the puzzle over.
task drop_an_erased_round {
  run while (@state is :going(_, _) | :home(_, _)) and @round is none

  stop_belt(:loading(@unsent))
}

// Another tab may end the game just after a belt has set off.
task stop_a_belt_whose_game_is_over {
  run while @state is :departing(belt, _, _) and not play.game.continues(belt.game)

  commit_departure()
}

task commit_as_the_page_closes {
  loop {
    await Window.wait_for(["pagehide"])
    commit_departure()
  }
}

task bring_back_waiting_plates {
  run while @state is :home(_, _) and not @unsent.is_empty()

  // Without this pause, a second or late press that was meant to hurry the round would send them.
  await sleep(1s)
  @state = :loading(@unsent)
}

pub fn load(dish: Dish) {
  if @can_load { @state = :loading(@unsent + [dish]) }
}

pub fn unload(slot: Size) {
  if edit @state is :loading(plates) and slot < plates.size { _ = plates.remove(slot) }
}

pub fn unload_last() {
  if edit @state is :loading(plates) { _ = plates.pop() }
}

pub fn clear() {
  commit_departure()
  stop_belt(:loading([]))
}

pub fn load_again(plates: [Dish]) {
  commit_departure()
  stop_belt(:loading(plates))
  Window.scroll_into_view("restaurant")
}

// A key that's held down repeats, and mustn't hurry the belt that it has just sent.
pub fn press_send_key(is_held: Bool) {
  if not is_held { send_or_hurry() }
}

// The second half of a double click mustn't end the chance to call the belt back.
pub fn press_send_button() {
  if @state is :departing(_, sent_at, _) and Clock.monotonic() - sent_at < double_press_time {
    return
  }

  send_or_hurry()
}

fn send_or_hurry() {
  if @is_moving { bring_home() } else if @can_send { set_off() }
}

fn set_off() {
  belt = play.depart(@loaded) else return
  repeats = play.game.rounds.find_where(earlier => earlier.plates == belt.plates)
  if repeats is some(index) {
    toasts.show("That's the same as belt {index + 1}, so it's free.")
  }

  start_belt(:departing(belt, Clock.monotonic(), repeats))
  if @can_call_back { commit_in_time() }
}

pub fn call_back() {
  // The notebook, the score, the cards and the crosses are all in the save, and this leaves it be.
  claim never uses Storage

  :departing(belt, _, _) = @state else return
  scrolling.hold_still()
  stop_belt(:loading(belt.plates))
  toasts.show("Called back. That one was free.")
}

// This goes by the clock, since a hidden tab has no frames.
action commit_in_time() {
  restart if running

  await sleep(call_back_time)
  commit_departure()
}

// Ends the chance to call back the belt that was just sent, if there is one, and has it written
// down. If that's refused, its plates are loaded again.
pub fn commit_departure() {
  :departing(belt, _, _) = @state else return
  if play.write_down(belt) is some(index) {
    @state = :going(index, [])
  } else {
    stop_belt(:loading(if play.is_playing { belt.plates } else { [] }))
  }
}

// Shows a recorded round going once round the loop.
pub fn watch(index: Size) {
  start_belt(:going(index, @unsent))
  Window.scroll_into_view("restaurant")
}

fn bring_home() {
  commit_departure()
  @moved = track.lap
  if @state is :going(index, waiting) { stop_belt(:home(index, waiting)) }
}

fn start_belt(take next: State) {
  scrolling.hold_still()
  @state = next
  if Window.matches_media("(prefers-reduced-motion: reduce)") { bring_home() } else { run_lap() }
}

fn stop_belt(take next: State) {
  run_lap.stop()
  @state = next
}

action run_lap() {
  restart if running

  @moved = 0.0
  started = await Window.next_frame()
  while @moved < track.lap {
    now = await Window.next_frame()

    // A timer can be late, and no plate may come out before the diners have had their pick.
    if now - started >= F64(call_back_time.ms()) { commit_departure() }
    @moved = track.lap * min((now - started) / @lap_milliseconds, 1.0)
  }

  bring_home()
}
