// What the notebook's belts say about the seatings, for the counts and the hints.
part of game

// The search for suspects takes a round as a clue. Its claims take it as a belt and a row.
fn clues_of(rounds: [Round]) -> List<Clue> {
  rounds.map(round => Clue(round.plates, round.returned))
}

spec fn belts_of(rounds: [Round]) -> List<List<Dish>> { rounds.map(round => round.plates) }
spec fn rows_of(rounds: [Round]) -> List<Row> { rounds.map(round => round.returned) }

// The seatings that fit every one of these belts.
spec fn seatings_left(hand: [Habit], seats: Int, rounds: [Round]) -> List<List<Habit>> {
  seatings(hand, seats).filter(seating => fits_all(seating, belts_of(rounds), rows_of(rounds)))
}

// How many seatings fit the evidence before any belt, and then after each one.
pub fn Game.suspect_counts(self) -> List<Int> {
  spec seats = @puzzle.seating.size
  spec belts = belts_of(@rounds)
  spec rows = rows_of(@rounds)
  claim result.size == @rounds.size + 1
  claim every sent, count in result {
    count == count_fitting(@puzzle.hand, seats, belts[..sent], rows[..sent])
  }

  clues = clues_of(@rounds)
  List.filled_by(clues.size + 1, sent => {
    proof count_of_belts(@puzzle.hand, seats, belts[..sent], rows[..sent], clues[..sent])
    count_suspects(@puzzle.hand, @puzzle.seating.size, clues[..sent])
  })
}

// This is private, so that the page gets its hints from `Game.ask`, which charges for them.
fn hint_for(hand: [Habit], rounds: [Round], guess: Guess) -> Hint {
  spec left = seatings_left(hand, guess.seats.size, rounds)
  proved require left.size > 0
  claim is_first_to_apply(result, hand, left, guess)
  claim every seating in left { result.is_true_of(seating) }

  clues = clues_of(rounds)
  proof list_of_belts(hand, guess.seats.size, belts_of(rounds), rows_of(rounds), clues)
  choose_hint(hand, list_suspects(hand, guess.seats.size, clues), guess)
}

// A hint is true only if the real seating is one of those that are left. It always is, unless a
// save was edited to seat a habit twice, and then this panics.
fn Game.guard_against_edited_save(self) {
  claim seatings_left(@puzzle.hand, @puzzle.seating.size, @rounds).has(@puzzle.seating)

  for seat, habit in @puzzle.seating {
    if @puzzle.seating[..seat].has(habit) { panic("a habit is in two seats") }
  }

  // Game claims this already, but the prover can only use that once `serve` has returned.
  for round in @rounds {
    if not round.fits(@puzzle.seating) { panic("a belt doesn't fit its diners") }
  }

  proof none_is_left_out(@puzzle.hand, @puzzle.seating)
}
