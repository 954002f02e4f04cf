// The puzzle that the address names. Each change to it is saved at once.
import router
import storage
import ./booking { Booking, NightNumber, from_query }
import ./game { Verdict }
import ./habits { Dish, Habit }
import ./progress { Progress, Sheet }
import ./saves { read_progress }

live saved = storage.slot("diners-behind-the-curtain", Progress {}, from_text: read_progress)

// This is fixed as the page opens, so that solving a night doesn't whisk the player to the next.
var opening_night = @saved.value.next_night()

pub live booking =
  from_query(query("night"), query("party"), query("deal")) else Booking.night(@opening_night)

live blank_sheet = Sheet(@booking.puzzle())
live sheet = @saved.value.sheet(@booking) else @blank_sheet

tested claim @sheet.guess_fits()

pub live game = @sheet.game
pub live guess = @sheet.guess
pub live is_playing = @game.outcome == :playing

pub fn stars(night: NightNumber) -> Int { @saved.value.stars(night) }

// A tab that was frozen may have missed another's saves. So `send` and `judge` give none if the
// puzzle turns out to be over, and the seating that's judged is the one on this tab's screen.
pub fn send(plates: [Dish]) -> Size? {
  change(it => if it.game.outcome == :playing { some(it.game.send(plates)) } else { none })
}

pub fn judge() -> Verdict? {
  seating = @guess.seating()
  change(it => if it.game.outcome == :playing { some(it.game.judge(seating)) } else { none })
}

pub fn give_up() { change(it => it.game.give_up()) }
pub fn start_over() { change(it => it = Sheet(it.game.puzzle)) }

pub fn point_at(seat: Size) { change(it => it.guess.point_at(seat)) }
pub fn pick(habit: Habit) { change(it => it.guess.pick(habit)) }
pub fn place(habit: Habit, seat: Size) { change(it => it.guess.place(habit, seat)) }
pub fn unseat(habit: Habit) { change(it => it.guess.unseat(habit)) }
pub fn toggle_crossed_out(habit: Habit) { change(it => it.guess.toggle_crossed_out(habit)) }

fn change<R: Owned>(make_change: pure fn(edit Sheet) -> R) -> R {
  (open, blank) = (@booking, @blank_sheet)
  @saved.change(it => it.change(open, blank, make_change))
}

fn query(name: Str) -> Text { router.query(name) else "" }
