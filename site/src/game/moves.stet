// What a player can do in a game: send a belt, offer a seating, ask for a hint or give up.
part of game

// A rejection names the round whose belt shows that the seating is wrong.
pub type Verdict = accepted | rejected(round: Size)

// Sends a belt round, and returns its place in `rounds`. One that was sent before isn't counted
// again, since it can only come back the same.
pub fn Game.send(edit self, plates: Belt) -> Size {
  proved require @outcome == :playing
  claim result < @rounds.size and @rounds[result].plates == plates
  claim identical(@puzzle, old @puzzle) and @outcome == :playing and @notes == old @notes

  // A new belt is written after the others and costs one. A repeat changes nothing.
  spec is_repeat = any round in old @rounds { round.plates == plates }
  claim @rounds == if is_repeat { old @rounds } else { old @rounds + [@rounds[result]] }
  claim @score() == old @score() + if is_repeat { 0 } else { 1 }

  if @rounds.find_where(round => round.plates == plates) is some(earlier) { return earlier }
  @rounds.push(Round { plates, returned: serve(@puzzle.seating, plates) })
  @rounds.size - 1
}

// Judges a seating. It costs nothing if one of the belts so far already rules it out.
pub fn Game.judge(edit self, seating: [Habit]) -> Verdict {
  proved require @outcome == :playing

  // A seating is rejected only with a belt on which it behaves differently from the real one.
  claim if result is :rejected(at) {
    at < @rounds.size
      and serve(seating, @rounds[at].plates) != serve(@puzzle.seating, @rounds[at].plates)
  }

  // Nobody loses with the right answer, and nobody wins with one that some belt would expose.
  claim if seating == @puzzle.seating { result == :accepted }
  claim if result == :accepted {
    every plates: List<Dish> {
      plates.size > belt_length or past(seating, plates) == past(@puzzle.seating, plates)
    }
  }

  claim @outcome == if result == :accepted { Outcome.solved } else { Outcome.playing }
  claim identical(@puzzle, old @puzzle) and @notes == old @notes

  // A win is free, and so is a seating that the notebook already disproves. Any other costs two,
  // and its belt is written after the others.
  spec is_disproved = any round in old @rounds { serve(seating, round.plates) != round.returned }
  spec is_free = result == :accepted or is_disproved
  claim @score() == old @score() + if is_free { 0 } else { 2 }
  claim if is_free {
    @rounds == old @rounds
  } else {
    result is :rejected(at)
      and @rounds == old @rounds + [@rounds[at]]
      and @rounds[at].refutes == seating
  }

  if @rounds.find_where(round => not round.fits(seating)) is some(at) { return :rejected(at) }
  plates = telling_belt(seating, @puzzle.seating) else {
    @outcome = :solved
    return :accepted
  }

  @rounds.push(Round { plates, returned: serve(@puzzle.seating, plates), refutes: seating })
  :rejected(@rounds.size - 1)
}

// Gives a hint, and writes it down if it has a price and is new.
pub fn Game.ask(edit self, guess: Guess) -> Hint {
  proved require @outcome == :playing
  require guess.seats.size == @puzzle.seating.size

  claim @rounds == old @rounds and @outcome == :playing

  spec left = seatings_left(old @puzzle.hand, old @puzzle.seating.size, old @rounds)
  claim is_first_to_apply(result, @puzzle.hand, left, guess)

  // Help never peeks: a hint depends only on the cards, the belts and the player's guess.
  claim result == hint_for(@puzzle.hand, old @rounds, guess)

  // A hint is true of the real diners, and the player's seating is only approved if it's theirs.
  claim left.has(@puzzle.seating) and result.is_true_of(@puzzle.seating)
  claim if result == :only_one_left { guess.seats == @puzzle.seating.map(habit => some(habit)) }
  claim if result is :try_belt(plates) {
    any other in left { past(other, plates) != past(@puzzle.seating, plates) }
  }

  // A new hint of the first four kinds is written after the others and costs one. Any other is
  // free.
  spec is_free = (result is :only_one_left | :all_alike)
    or any note in old @notes { note.hint == result }
  claim @score() == old @score() + if is_free { 0 } else { 1 }
  claim if is_free {
    @notes == old @notes
  } else {
    @notes == old @notes + [Note { hint: result, belts_before: @rounds.size }]
  }

  @guard_against_edited_save()
  hint = hint_for(@puzzle.hand, @rounds, guess)
  if not hint.is_free() and not @notes.any(note => note.hint == hint) {
    @notes.push(Note { hint, belts_before: @rounds.size })
  }

  hint
}

pub fn Game.give_up(edit self) {
  claim @outcome == if old @outcome == :solved { Outcome.solved } else { Outcome.given_up }
  claim @rounds == old @rounds and @notes == old @notes

  if @outcome == :playing { @outcome = :given_up }
}
