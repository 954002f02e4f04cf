// The puzzle that the address names. Each change to it is saved at once.
import router
import storage
import widgets/toasts
import ./booking { Booking, NightNumber, from_query }
import ./game { Game, Verdict }
import ./guess { Guess }
import ./habits { Dish, Habit }
import ./hint { Hint }
import ./progress { Progress, Sheet }
import ./saves { read_progress }

live saved = storage.slot("diners-behind-the-curtain", Progress {}, from_text: read_progress)

// This is fixed as the page opens, so that solving a night doesn't whisk the player to the next.
var opening_night = @saved.value.next_night()

pub live booking =
  from_query(query("night"), query("party"), query("deal")) else Booking.night(@opening_night)

live blank_sheet = Sheet(@booking.puzzle())
live sheet = @saved.value.sheet(@booking) else @blank_sheet

tested claim @sheet.guess_fits()

pub live game = @sheet.game
pub live guess = @sheet.guess
pub live is_playing = @game.outcome == :playing

pub fn stars(night: NightNumber) -> Int { @saved.value.stars(:night(night)) }

// A belt that has set off and isn't written down yet, and the game that it was sent in.
pub data Departure { plates: List<Dish>, booking: Booking, game: Game }

// These four give none if the move wasn't made.
pub fn depart(plates: [Dish]) -> Departure? {
  // This changes nothing, but a tab that's behind is refused before its belt moves.
  open = @booking
  change(@game, it => Departure { plates, booking: open, game: it.game })
}

// The page may be on another puzzle by now, and other tabs may have played on.
pub fn write_down(departure: Departure) -> Size? {
  @saved.read_again()
  blank = Sheet(departure.game.puzzle)
  newest = (@saved.value.sheet(departure.booking) else blank).game
  seen = if newest.continues(departure.game) { newest } else { departure.game }
  try change_at(departure.booking, blank, seen, it => if it.game.outcome == :playing {
    some(it.game.send(departure.plates))
  } else {
    none
  })
}

pub fn judge() -> Verdict? {
  // The seating that's judged is the one on this tab's screen.
  seating = @guess.seating()
  try change(@game, it => if it.game.outcome == :playing {
    some(it.game.judge(seating))
  } else {
    none
  })
}

pub fn ask() -> Hint? {
  // The hint is for the cards on this tab's screen.
  on_screen = @guess
  try change(@game, it => if it.game.outcome == :playing {
    some(it.game.ask(on_screen))
  } else {
    none
  })
}

// These two take the game that the player was asked about, and give false if it has changed since.
pub fn give_up(seen: Game) -> Bool { change(seen, it => it.game.give_up()) is not none }
pub fn start_over(seen: Game) -> Bool { change(seen, it => it.start_over()) is not none }

pub fn point_at(seat: Size) { change_guess(it => it.point_at(seat)) }
pub fn pick(habit: Habit) { change_guess(it => it.pick(habit)) }
pub fn place(habit: Habit, seat: Size) { change_guess(it => it.place(habit, seat)) }
pub fn unseat(habit: Habit) { change_guess(it => it.unseat(habit)) }
pub fn toggle_crossed_out(habit: Habit) { change_guess(it => it.toggle_crossed_out(habit)) }

fn change_guess(make_change: pure fn(edit Guess)) {
  _ = change(@game, it => make_change(edit it.guess))
}

fn change<R: Owned>(seen: Game, make_change: pure fn(edit Sheet) -> R) -> R? {
  change_at(@booking, @blank_sheet, seen, make_change)
}

// The saved game may not be `seen`, if this tab was frozen or was waiting on a question.
fn change_at<R: Owned>(
  at: Booking,
  blank: Sheet,
  seen: Game,
  make_change: pure fn(edit Sheet) -> R,
) -> R? {
  made = @saved.change(it => it.change(at, blank, seen, make_change))
  if made is none {
    toasts.show("Another tab has changed this puzzle, so that move wasn't made.")
  }

  made
}

fn query(name: Str) -> Text { router.query(name) else "" }
