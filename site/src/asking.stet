// The button that asks for a hint, and the hint that appears by it.
import icons { Icon }
import widgets/toasts
import ./conveyor
import ./game { Game }
import ./habits { Habit }
import ./hint { Hint }
import ./hint_text { HintText }
import ./play

// A hint, the game once it had been given, and the seats that it was given for.
data Asked { hint: Hint, game: Game, seats: List<Habit?> }

var asked: Asked? = none

// The hint by the button goes when the game moves on. A free one is about the player's seats, so
// it goes when they change too.
live current = if @asked is some(asked)
    and asked.game == play.game
    and conveyor.pending_plates is none
    and (not asked.hint.is_free() or asked.seats == play.guess.seats) {
  some(asked.hint)
} else {
  none
}

fn ask() {
  // Asking catches up with other tabs, which may have moved the cards.
  (notes_before, seats) = (play.game.notes.size, play.guess.seats)
  hint = play.ask() else return
  if not hint.is_free() and play.game.notes.size == notes_before {
    toasts.show("That hint is already in your notebook, so it's free.")
  }

  @asked = Asked { hint, game: play.game, seats }
  Window.scroll_into_view("current-hint")
}

// A belt is recorded before it's home, so a hint could give away what's yet to come back.
pub view HintButton() {
  <button class="ghost" disabled={conveyor.is_moving} on.click={ask()}>
    <Icon name={icons.lightbulb}/>"Hint (+1 belt)"
  </button>
}

pub view CurrentHint() {
  <div class="current-hint" id="current-hint" role="status">
    if @current is some(hint) {
      <div class="hint"><HintText hint={hint} is_in_notebook={false}/></div>
    }
  </div>
}
