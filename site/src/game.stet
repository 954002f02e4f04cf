// One puzzle as it's played: the belts that have gone round, the hints, and how it ended.
import json { Json }
import ./belt { Belt, Row, belt_length, past, serve }
import ./guess { Guess }
import ./habits { Dish, Habit }
import ./hint { Hint, choose_hint, is_first_to_apply }
import ./puzzle { Puzzle }
import ./suspects {
  Clue, count_fitting, count_of_belts, count_suspects, fits_all, list_of_belts, list_suspects,
  none_is_left_out, seatings,
}
import ./verdict { telling_belt }

// A wrong seating earns a belt of evidence. If that cost only one, guessing would beat cooking.
pub const wrong_seating_cost = 2

// A belt that has gone round. `refutes` is the wrong seating that it was sent to disprove, if any.
pub data Round { plates: List<Dish>, returned: Row, refutes: List<Habit>? = none }
  // The field is saved, and the check against saved/ won't let its type be narrowed to Belt.
  where Belt.of(plates) is not none

pub fn Round.fits(self, seating: [Habit]) -> Bool { serve(seating, @plates) == @returned }

// A hint that was paid for, when the notebook had this many belts.
pub data Note { hint: Hint, belts_before: Size } where not hint.is_free()

pub type Outcome = playing | solved | given_up

// A rejection names the round whose belt shows that the seating is wrong.
pub type Verdict = accepted | rejected(round: Size)

pub type StarCount = Int where 0 <= it <= 3

pub type Game {
  pub readonly puzzle: Puzzle,
  pub readonly rounds: List<Round> = [],
  pub readonly outcome: Outcome = :playing,
  // The most that this puzzle's earlier games earned, or none if this is its first.
  pub readonly earlier_stars: StarCount? = none,
  pub readonly notes: List<Note> = [],
}
  // Appetites are fresh: what came back depends on that belt's plates, and on no earlier belt.
  claim every round in @rounds { round.returned == serve(@puzzle.seating, round.plates) }
  // A hint in the notebook is true of the real diners, and has its place among the belts.
  claim every note in @notes {
    note.hint.is_true_of(@puzzle.seating) and note.belts_before <= @rounds.size
  }
  // No hint is paid for twice.
  // allow(slow-guard): A puzzle has at most 54 hints that name a card, and the others follow belts.
  claim every later in 0..@notes.size {
    every earlier in 0..later { @notes[earlier].hint != @notes[later].hint }
  }
  // The diners and earlier stars stay put, the notebook only grows, and a finished game stays as
  // it ended.
  claim every method {
    identical(@puzzle, old @puzzle)
      and @earlier_stars == old @earlier_stars
      and @rounds.size >= old @rounds.size
      and @rounds[..old @rounds.size] == old @rounds
      and @notes.size >= old @notes.size
      and @notes[..old @notes.size] == old @notes
      and (old @outcome == :playing or identical(self, old self))
  }
  // No move that leaves the game going makes it refuse a belt that another tab has on its way.
  claim every method { @continues(old self) == (@outcome == :playing) }

pub Round is Json
pub Note is Json
pub Outcome is Json
pub Game is Json

pub fn Game.new(take puzzle: Puzzle) -> Game {
  claim result.puzzle == puzzle and result.rounds.is_empty() and result.outcome == :playing
  claim result.earlier_stars is none and result.notes.is_empty()

  Game { puzzle }
}

// The game that follows this one when the player starts over, having seen the diners.
pub fn Game.replay(self) -> Game {
  claim result.puzzle == @puzzle and result.rounds.is_empty() and result.outcome == :playing
  claim result.earlier_stars == @best_stars() and result.notes.is_empty()

  Game { puzzle: copy @puzzle, earlier_stars: @best_stars(), notes: [] }
}

pub fn Game.is_replay(self) -> Bool { @earlier_stars is not none }

// Whether this is the game `earlier`, perhaps some moves on, and still being played.
pub fn Game.continues(self, earlier: Game) -> Bool {
  @outcome == :playing
    and @earlier_stars == earlier.earlier_stars
    and @rounds.size >= earlier.rounds.size
    and @rounds[..earlier.rounds.size] == earlier.rounds
    and @notes.size >= earlier.notes.size
    and @notes[..earlier.notes.size] == earlier.notes
}

// Sends a belt round, and returns its place in `rounds`. One that was sent before isn't counted
// again, since it can only come back the same.
pub fn Game.send(edit self, plates: Belt) -> Size {
  proved require @outcome == :playing
  claim result < @rounds.size and @rounds[result].plates == plates
  claim identical(@puzzle, old @puzzle) and @outcome == :playing and @notes == old @notes

  // A new belt is written after the others and costs one. A repeat changes nothing.
  spec is_repeat = any round in old @rounds { round.plates == plates }
  claim @rounds == if is_repeat { old @rounds } else { old @rounds + [@rounds[result]] }
  claim @score() == old @score() + if is_repeat { 0 } else { 1 }

  if @rounds.find_where(round => round.plates == plates) is some(earlier) { return earlier }
  @rounds.push(Round { plates, returned: serve(@puzzle.seating, plates) })
  @rounds.size - 1
}

// Judges a seating. It costs nothing if one of the belts so far already rules it out.
pub fn Game.judge(edit self, seating: [Habit]) -> Verdict {
  proved require @outcome == :playing

  // A seating is rejected only with a belt on which it behaves differently from the real one.
  claim if result is :rejected(at) {
    at < @rounds.size
      and serve(seating, @rounds[at].plates) != serve(@puzzle.seating, @rounds[at].plates)
  }

  // Nobody loses with the right answer, and nobody wins with one that some belt would expose.
  claim if seating == @puzzle.seating { result == :accepted }
  claim if result == :accepted {
    every plates: List<Dish> {
      plates.size > belt_length or past(seating, plates) == past(@puzzle.seating, plates)
    }
  }

  claim @outcome == if result == :accepted { Outcome.solved } else { Outcome.playing }
  claim identical(@puzzle, old @puzzle) and @notes == old @notes

  // A win is free, and so is a seating that the notebook already disproves. Any other costs two,
  // and its belt is written after the others.
  spec is_disproved = any round in old @rounds { serve(seating, round.plates) != round.returned }
  spec is_free = result == :accepted or is_disproved
  claim @score() == old @score() + if is_free { 0 } else { 2 }
  claim if is_free {
    @rounds == old @rounds
  } else {
    result is :rejected(at)
      and @rounds == old @rounds + [@rounds[at]]
      and @rounds[at].refutes == seating
  }

  if @rounds.find_where(round => not round.fits(seating)) is some(at) { return :rejected(at) }
  plates = telling_belt(seating, @puzzle.seating) else {
    @outcome = :solved
    return :accepted
  }

  @rounds.push(Round { plates, returned: serve(@puzzle.seating, plates), refutes: seating })
  :rejected(@rounds.size - 1)
}

// Gives a hint, and writes it down if it has a price and is new.
pub fn Game.ask(edit self, guess: Guess) -> Hint {
  proved require @outcome == :playing
  require guess.seats.size == @puzzle.seating.size

  claim @rounds == old @rounds and @outcome == :playing

  spec left = seatings_left(old @puzzle.hand, old @puzzle.seating.size, old @rounds)
  claim is_first_to_apply(result, @puzzle.hand, left, guess)

  // Help never peeks: a hint depends only on the cards, the belts and the player's guess.
  claim result == hint_for(@puzzle.hand, old @rounds, guess)

  // A hint is true of the real diners, and the player's seating is only approved if it's theirs.
  claim left.has(@puzzle.seating) and result.is_true_of(@puzzle.seating)
  claim if result == :only_one_left { guess.seats == @puzzle.seating.map(habit => some(habit)) }
  claim if result is :try_belt(plates) {
    any other in left { past(other, plates) != past(@puzzle.seating, plates) }
  }

  // A new hint of the first four kinds is written after the others and costs one. Any other is
  // free.
  spec is_free = (result is :only_one_left | :all_alike)
    or any note in old @notes { note.hint == result }
  claim @score() == old @score() + if is_free { 0 } else { 1 }
  claim if is_free {
    @notes == old @notes
  } else {
    @notes == old @notes + [Note { hint: result, belts_before: @rounds.size }]
  }

  @check_diners_are_left()
  hint = hint_for(@puzzle.hand, @rounds, guess)
  if not hint.is_free() and not @notes.any(note => note.hint == hint) {
    @notes.push(Note { hint, belts_before: @rounds.size })
  }

  hint
}

// The seatings that fit every one of these belts.
spec fn seatings_left(hand: [Habit], seats: Int, rounds: [Round]) -> List<List<Habit>> {
  seatings(hand, seats).filter(seating => {
    fits_all(seating, rounds.map(round => round.plates), rounds.map(round => round.returned))
  })
}

// This is private, so that the page gets its hints from `Game.ask`, which charges for them.
fn hint_for(hand: [Habit], rounds: [Round], guess: Guess) -> Hint {
  spec left = seatings_left(hand, guess.seats.size, rounds)
  proved require left.size > 0
  claim is_first_to_apply(result, hand, left, guess)
  claim every seating in left { result.is_true_of(seating) }

  clues = rounds.map(round => Clue(round.plates, round.returned))
  spec belts = rounds.map(round => round.plates)
  spec rows = rounds.map(round => round.returned)
  proof list_of_belts(hand, guess.seats.size, belts, rows, clues)
  choose_hint(hand, list_suspects(hand, guess.seats.size, clues), guess)
}

// Only an edited save can fail this, by seating a habit twice. A hint about it could be false.
fn Game.check_diners_are_left(self) {
  claim seatings_left(@puzzle.hand, @puzzle.seating.size, @rounds).has(@puzzle.seating)

  for seat, habit in @puzzle.seating {
    if @puzzle.seating[..seat].has(habit) { panic("a habit is in two seats") }
  }

  // Game claims this already, but the prover can only use that once `serve` has returned.
  for round in @rounds {
    if not round.fits(@puzzle.seating) { panic("a belt doesn't fit its diners") }
  }

  proof none_is_left_out(@puzzle.hand, @puzzle.seating)
}

pub fn Game.give_up(edit self) {
  claim @outcome == if old @outcome == :solved { Outcome.solved } else { Outcome.given_up }
  claim @rounds == old @rounds and @notes == old @notes

  if @outcome == :playing { @outcome = :given_up }
}

// Every belt and paid hint counts, and a belt that disproves a seating counts again.
pub spec fn Game.score(self) -> Int {
  @rounds.size + @rounds.count(round => round.refutes is not none) + @notes.size
}

// The score, in which lower is better.
pub fn Game.belts_used(self) -> Int {
  claim result == @score()

  @rounds.sum(round => if round.refutes is none { 1 } else { wrong_seating_cost }) + @notes.size
}

// What this game has earned by itself.
fn Game.stars(self) -> StarCount {
  claim never panics

  spec is_won = @outcome == :solved
  spec won_first_game = is_won and @earlier_stars is none
  claim 0 <= result <= 3 and (result >= 1) == is_won
  claim (result >= 2) == (won_first_game and @score() <= @puzzle.par + 2)
  claim (result == 3) == (won_first_game and @score() <= @puzzle.par)

  if @outcome != :solved { return 0 }
  if @is_replay() { return 1 }
  belts = @belts_used()
  if belts <= @puzzle.par { 3 } else if belts - 2 <= @puzzle.par { 2 } else { 1 }
}

// The puzzle's stars, which are the most that any of its games has earned.
pub fn Game.best_stars(self) -> StarCount {
  // The page counts the saved nights' stars as it opens.
  claim never panics

  claim result == @stars() or result == @earlier_stars
  claim result >= @stars() and if @earlier_stars is some(earlier) { result >= earlier }

  max(@stars(), @earlier_stars else 0)
}

// How many seatings fit the evidence before any belt, and then after each one.
pub fn Game.suspect_counts(self) -> List<Int> {
  spec seats = @puzzle.seating.size
  spec belts = @rounds.map(round => round.plates)
  spec rows = @rounds.map(round => round.returned)
  claim result.size == @rounds.size + 1
  claim every sent, count in result {
    count == count_fitting(@puzzle.hand, seats, belts[..sent], rows[..sent])
  }

  clues = @rounds.map(round => Clue(round.plates, round.returned))
  List.filled_by(clues.size + 1, sent => {
    proof count_of_belts(@puzzle.hand, seats, belts[..sent], rows[..sent], clues[..sent])
    count_suspects(@puzzle.hand, @puzzle.seating.size, clues[..sent])
  })
}
