// The puzzle that the address names. Each change to it is saved at once.
import router
import storage
import widgets/toasts
import ./belt { Belt }
import ./booking { Booking, NightNumber, from_query }
import ./game { Game, Verdict }
import ./guess { Guess }
import ./habits { Habit }
import ./hint { Hint }
import ./progress { Progress, Sheet }
import ./puzzle { Party }
import ./saves { read_progress }

const deal_numbers = 99_999

live saved = storage.slot("diners-behind-the-curtain", Progress {}, from_text: read_progress)

// This is fixed as the page opens, so that solving a night doesn't whisk the player to the next.
var opening_night = @saved.value.next_night()

pub live booking =
  from_query(query("night"), query("party"), query("deal")) else Booking.night(@opening_night)

live blank_sheet = Sheet(@booking.puzzle())
live sheet = @saved.value.sheet(@booking) else @blank_sheet

tested claim @sheet.guess_fits()

pub live game = @sheet.game
pub live guess = @sheet.guess
pub live is_playing = @game.outcome == :playing

pub fn stars(night: NightNumber) -> Int { @saved.value.stars(:night(night)) }

// Opens a party that's dealt at random.
pub fn seat_walk_ins(party: Party) {
  router.push(Booking.walk_in(party, 1 + Random.below(deal_numbers)).address())
}

// A belt that has set off and isn't written down yet, and the game that it was sent in.
pub data Departure { plates: Belt, booking: Booking, game: Game }

// These four give none if the move wasn't made.
pub fn depart(take plates: Belt) -> Departure? {
  if not open_sheet() { return none }
  Departure { plates, booking: @booking, game: @game }
}

// The page may be on another puzzle by now, and other tabs may have played on. The belt goes after
// their moves, and is refused only if its game has ended or been started over.
pub fn write_down(departure: Departure) -> Size? {
  @saved.read_again()
  blank = Sheet(departure.game.puzzle)
  newest = (@saved.value.sheet(departure.booking) else blank).game
  if not newest.continues(departure.game) {
    show_refusal()
    return none
  }

  move_at(departure.booking, blank, newest, it => it.send(departure.plates))
}

pub fn judge() -> Verdict? {
  // The seating that's judged is the one on this tab's screen.
  seating = @guess.seating()
  move(it => it.judge(seating))
}

pub fn ask() -> Hint? {
  // The hint is for the cards on this tab's screen.
  on_screen = @guess
  move(it => it.ask(on_screen))
}

// These two take the game that the player was asked about, and give false if it has changed since.
pub fn give_up(seen: Game) -> Bool { change(seen, it => it.game.give_up()) is not none }
pub fn start_over(seen: Game) -> Bool { change(seen, it => it.start_over()) is not none }

pub fn point_at(seat: Size) { change_guess(it => it.point_at(seat)) }
pub fn pick(habit: Habit) { change_guess(it => it.pick(habit)) }
pub fn place(habit: Habit, seat: Size) { change_guess(it => it.place(habit, seat)) }
pub fn unseat(habit: Habit) { change_guess(it => it.unseat(habit)) }
pub fn toggle_crossed_out(habit: Habit) { change_guess(it => it.toggle_crossed_out(habit)) }

// Puts this puzzle's sheet in the save if it isn't there yet. That way, a player whose tab is
// behind or who can't save is told before the belt moves. It gives false if the tab was behind.
fn open_sheet() -> Bool {
  change(@game, _ => {}) is not none
}

fn move<R: Owned>(make_move: pure fn(edit Game) -> R) -> R? {
  move_at(@booking, @blank_sheet, @game, make_move)
}

// A move is a change that can be made only while the game is going.
fn move_at<R: Owned>(
  at: Booking,
  blank: Sheet,
  seen: Game,
  make_move: pure fn(edit Game) -> R,
) -> R? {
  try change_at(at, blank, seen, it => {
    if it.game.outcome != :playing { return none }
    some(make_move(edit it.game))
  })
}

fn change_guess(make_change: pure fn(edit Guess)) {
  _ = change(@game, it => make_change(edit it.guess))
}

fn change<R: Owned>(seen: Game, make_change: pure fn(edit Sheet) -> R) -> R? {
  change_at(@booking, @blank_sheet, seen, make_change)
}

// The saved game may not be `seen`, if this tab was frozen or was waiting on a question.
fn change_at<R: Owned>(
  at: Booking,
  blank: Sheet,
  seen: Game,
  make_change: pure fn(edit Sheet) -> R,
) -> R? {
  made = @saved.change(it => it.change(at, blank, seen, make_change))
  if made is none { show_refusal() }

  made
}

fn show_refusal() {
  toasts.show("Another tab has changed this puzzle, so that move wasn't made.")
}

fn query(name: Str) -> Text { router.query(name) else "" }
