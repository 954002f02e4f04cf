// What's kept in the browser: a sheet for each puzzle that has been started.
import json { Json }
import ./booking { Booking, NightNumber }
import ./game { Game }
import ./guess { Guess }
import ./nights { nights }
import ./puzzle { Puzzle }

pub data Sheet { game: Game, guess: Guess }
pub Sheet is Json

pub fn Sheet.new(take puzzle: Puzzle) -> Sheet {
  Sheet { game: Game(puzzle), guess: Guess(puzzle.seating.size) }
}

pub data Progress { sheets: Map<Text, Sheet> = Map() }
pub Progress is Json

pub fn Progress.stars(self, night: NightNumber) -> Int {
  sheet = @sheets.get(Booking.night(night).key()) else return 0
  sheet.game.stars()
}

// The first night that isn't solved, or the last if they all are.
pub fn Progress.next_night(self) -> NightNumber {
  for night in 1..nights.size {
    if @stars(night) == 0 { return night }
  }

  nights.size
}
