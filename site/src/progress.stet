// What's kept in the browser: a sheet for each puzzle that has been started.
import json { Json }
import ./booking { Booking, NightNumber }
import ./game { Game }
import ./guess { Guess }
import ./nights { nights }
import ./puzzle { Puzzle }

pub data Sheet { game: Game, guess: Guess }
pub Sheet is Json

pub fn Sheet.new(take puzzle: Puzzle) -> Sheet {
  Sheet { game: Game(puzzle), guess: Guess(puzzle.seating.size) }
}

pub fn Sheet.start_over(edit self) {
  claim @game == (old @game).replay()
  claim @guess.seats.size == @game.puzzle.seating.size and @guess.crossed_out.is_empty()
  claim every card in @guess.seats { card is none }

  @game = @game.replay()
  @guess = Guess(@game.puzzle.seating.size)
}

// Whether the guess has this puzzle's seats, and only its cards in them.
pub fn Sheet.guess_fits(self) -> Bool {
  @guess.seats.size == @game.puzzle.seating.size
    and @guess.seating().all(habit => @game.puzzle.hand.has(habit))
}

pub data Progress { sheets: Map<Text, Sheet> = Map() }
pub Progress is Json

pub fn Progress.sheet(self, booking: Booking) -> read Sheet? { @sheets.get(booking.key()) }

// Changes one puzzle's sheet, which begins as `blank` if that puzzle hasn't been started. `seen`
// is the game that the player chose the change for, which another tab may have played on since.
pub fn Progress.change<R: Owned>(
  edit self,
  booking: Booking,
  blank: Sheet,
  seen: Game,
  make_change: pure fn(edit Sheet) -> R,
) -> R? {
  // Whatever is done to one puzzle, every other keeps its belts, cards and stars.
  claim every other: Booking { other == booking or @sheet(other) == (old self).sheet(other) }

  // Nothing that a player does takes a star away.
  claim @stars(booking) >= (old self).stars(booking)

  // Diners can't be unseen, and once they've been shown, stars can rise only from none to one.
  claim if (old self).has_shown_diners(booking) {
    @has_shown_diners(booking) and @stars(booking) <= max((old self).stars(booking), 1)
  }

  // A change is refused just when it would land on another game, and then nothing changes.
  spec current = (old self).sheet(booking) else blank
  claim (result is none) == (current.game != seen)
  claim if result is none { identical(self, old self) } else { @sheet(booking) is not none }

  if (@sheet(booking) else blank).game != seen { return none }
  some(make_change(edit @sheets.get_or_insert(booking.key(), blank)))
}

pub fn Progress.stars(self, booking: Booking) -> Int {
  sheet = @sheet(booking) else return 0
  sheet.game.best_stars()
}

// The curtain goes up whenever a game ends.
spec fn Progress.has_shown_diners(self, booking: Booking) -> Bool {
  @sheet(booking) is some(sheet)
    and (sheet.game.outcome != :playing or sheet.game.earlier_stars is not none)
}

spec fn Progress.is_solved(self, night: NightNumber) -> Bool {
  @sheet(:night(night)) is some(sheet)
    and (sheet.game.outcome == :solved or (sheet.game.earlier_stars else 0) >= 1)
}

// The first night that isn't solved, or the last if they all are.
pub fn Progress.next_night(self) -> NightNumber {
  claim every night in 1..result { @is_solved(night) }
  claim result == nights.size or not @is_solved(result)

  for night in 1..nights.size {
    if @stars(:night(night)) == 0 { return night }
  }

  nights.size
}
