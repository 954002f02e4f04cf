// The record of one puzzle as it's played: its belts, its hints, and how it ended.
import json { Json }
import ./belt { Belt, Row, belt_length, past, serve }
import ./guess { Guess }
import ./habits { Dish, Habit }
import ./hint { Hint, choose_hint, is_first_to_apply }
import ./puzzle { Puzzle }
import ./suspects {
  Clue, count_fitting, count_of_belts, count_suspects, fits_all, list_of_belts, list_suspects,
  none_is_left_out, seatings,
}
import ./verdict { telling_belt }

part game/moves, game/scoring, game/evidence

// A belt that has gone round. `refutes` is the wrong seating that it was sent to disprove, if any.
pub data Round { plates: List<Dish>, returned: Row, refutes: List<Habit>? = none }
  // The field is saved, and the check against saved/ won't let its type be narrowed to Belt.
  where Belt.of(plates) is not none

pub fn Round.fits(self, seating: [Habit]) -> Bool { serve(seating, @plates) == @returned }

// A hint that was paid for, when the notebook had this many belts.
pub data Note { hint: Hint, belts_before: Size } where not hint.is_free()

pub type Outcome = playing | solved | given_up

pub type StarCount = Int where 0 <= it <= 3

pub type Game {
  pub readonly puzzle: Puzzle,
  pub readonly rounds: List<Round> = [],
  pub readonly outcome: Outcome = :playing,
  // The most that this puzzle's earlier games earned, or none if this is its first.
  pub readonly earlier_stars: StarCount? = none,
  pub readonly notes: List<Note> = [],
}
  // Appetites are fresh: what came back depends on that belt's plates, and on no earlier belt.
  claim every round in @rounds { round.returned == serve(@puzzle.seating, round.plates) }
  // A hint in the notebook is true of the real diners, and has its place among the belts.
  claim every note in @notes {
    note.hint.is_true_of(@puzzle.seating) and note.belts_before <= @rounds.size
  }
  // No hint is paid for twice.
  // allow(slow-guard): A puzzle has at most 54 hints that name a card, and the others follow belts.
  claim every later in 0..@notes.size {
    every earlier in 0..later { @notes[earlier].hint != @notes[later].hint }
  }
  // The diners and earlier stars stay put, the notebook only grows, and a finished game stays as
  // it ended.
  claim every method {
    identical(@puzzle, old @puzzle)
      and @earlier_stars == old @earlier_stars
      and @rounds.size >= old @rounds.size
      and @rounds[..old @rounds.size] == old @rounds
      and @notes.size >= old @notes.size
      and @notes[..old @notes.size] == old @notes
      and (old @outcome == :playing or identical(self, old self))
  }
  // No move that leaves the game going makes it refuse a belt that another tab has on its way.
  claim every method { @continues(old self) == (@outcome == :playing) }

pub Round is Json
pub Note is Json
pub Outcome is Json
pub Game is Json

pub fn Game.new(take puzzle: Puzzle) -> Game {
  claim result.puzzle == puzzle and result.rounds.is_empty() and result.outcome == :playing
  claim result.earlier_stars is none and result.notes.is_empty()

  Game { puzzle }
}

// The game that follows this one when the player starts over, having seen the diners.
pub fn Game.replay(self) -> Game {
  claim result.puzzle == @puzzle and result.rounds.is_empty() and result.outcome == :playing
  claim result.earlier_stars == @best_stars() and result.notes.is_empty()

  Game { puzzle: copy @puzzle, earlier_stars: @best_stars(), notes: [] }
}

pub fn Game.is_replay(self) -> Bool { @earlier_stars is not none }

// Whether this is the game `earlier`, perhaps some moves on, and still being played.
pub fn Game.continues(self, earlier: Game) -> Bool {
  @outcome == :playing
    and @earlier_stars == earlier.earlier_stars
    and @rounds.size >= earlier.rounds.size
    and @rounds[..earlier.rounds.size] == earlier.rounds
    and @notes.size >= earlier.notes.size
    and @notes[..earlier.notes.size] == earlier.notes
}
