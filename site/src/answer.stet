// The controls that end a puzzle: offering a seating, or giving up.
import icons { Icon }
import widgets/dialog
import widgets/toasts
import ./conveyor
import ./game { wrong_seating_cost }
import ./play

pub live can_lift = play.is_playing and play.guess.is_complete() and not conveyor.is_moving

pub fn lift_curtain() {
  if not @can_lift { return }
  rounds_before = play.game.rounds.size
  verdict = play.judge() else return
  match verdict {
    :accepted => show_diners()
    :rejected(index) if index < rounds_before => {
      toasts.show("Belt {index + 1} already rules that seating out, so this try was free.")
      Window.scroll_into_view("belt-{index + 1}")
    }
    :rejected(index) => {
      toasts.show("Not quite. Your diners would leave belt {index + 1} differently.")
      conveyor.watch(index)
    }
  }
}

action give_up() {
  skip if running

  // Otherwise the belt that was just sent would change the game while the question is open.
  conveyor.commit_departure()
  seen = play.game
  if await dialog.confirm(
    "Give up and see the diners?",
    accept: "Show me",
    decline: "Keep cooking",
  ) {
    if play.give_up(seen) { show_diners() }
  }
}

// The last belt goes round again, this time in plain sight.
fn show_diners() {
  conveyor.clear()
  if not play.game.rounds.is_empty() { conveyor.watch(play.game.rounds.size - 1) }
  Window.focus("ending")
  Window.scroll_into_view("restaurant")
}

pub view AnswerButtons() {
  <button class="ghost" on.click={give_up()}>"Give up"</button>
  <button class="lift" disabled={not @can_lift} on.click={lift_curtain()}>
    <Icon name={icons.eye}/>
    "Lift the curtain"
  </button>
}

pub view Advice() {
  seating = play.guess.seating()

  if not play.guess.is_complete() {
    "Pick a card for seat {play.guess.cursor + 1}, or drag one onto the curtain."
  } else if conveyor.is_moving {
    "Wait for the belt to come back."
  } else if play.game.rounds.find_where(round => not round.fits(seating)) is some(index) {
    "Belt {index + 1} rules this seating out."
  } else {
    "No belt rules this out yet. A wrong answer costs {wrong_seating_cost} belts."
  }
}
