// What the notebook's belts say about the seatings, for the counts and the hints.
part of game

// The seatings that fit every one of these belts.
spec fn seatings_left(hand: [Habit], seats: Int, rounds: [Round]) -> List<List<Habit>> {
  seatings(hand, seats).filter(seating => {
    fits_all(seating, rounds.map(round => round.plates), rounds.map(round => round.returned))
  })
}

// How many seatings fit the evidence before any belt, and then after each one.
pub fn Game.suspect_counts(self) -> List<Int> {
  spec seats = @puzzle.seating.size
  spec belts = @rounds.map(round => round.plates)
  spec rows = @rounds.map(round => round.returned)
  claim result.size == @rounds.size + 1
  claim every sent, count in result {
    count == count_fitting(@puzzle.hand, seats, belts[..sent], rows[..sent])
  }

  clues = @rounds.map(round => Clue(round.plates, round.returned))
  List.filled_by(clues.size + 1, sent => {
    proof count_of_belts(@puzzle.hand, seats, belts[..sent], rows[..sent], clues[..sent])
    count_suspects(@puzzle.hand, @puzzle.seating.size, clues[..sent])
  })
}

// This is private, so that the page gets its hints from `Game.ask`, which charges for them.
fn hint_for(hand: [Habit], rounds: [Round], guess: Guess) -> Hint {
  spec left = seatings_left(hand, guess.seats.size, rounds)
  proved require left.size > 0
  claim is_first_to_apply(result, hand, left, guess)
  claim every seating in left { result.is_true_of(seating) }

  clues = rounds.map(round => Clue(round.plates, round.returned))
  spec belts = rounds.map(round => round.plates)
  spec rows = rounds.map(round => round.returned)
  proof list_of_belts(hand, guess.seats.size, belts, rows, clues)
  choose_hint(hand, list_suspects(hand, guess.seats.size, clues), guess)
}

// Only an edited save can fail this, by seating a habit twice. A hint about it could be false.
fn Game.check_diners_are_left(self) {
  claim seatings_left(@puzzle.hand, @puzzle.seating.size, @rounds).has(@puzzle.seating)

  for seat, habit in @puzzle.seating {
    if @puzzle.seating[..seat].has(habit) { panic("a habit is in two seats") }
  }

  // Game claims this already, but the prover can only use that once `serve` has returned.
  for round in @rounds {
    if not round.fits(@puzzle.seating) { panic("a belt doesn't fit its diners") }
  }

  proof none_is_left_out(@puzzle.hand, @puzzle.seating)
}
