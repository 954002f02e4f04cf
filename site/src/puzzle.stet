// A puzzle, and how one is dealt at random.
import json { Json }
import random { Rng }
import ./belt { belt_length, past, serve }
import ./habits { Dish, Habit }
import ./suspects { Clue, count_of_belts, count_suspects, is_drawn_from, only_one_fits }

// `hand` has the cards that the player is offered, and `seating` the hidden diners, upstream first.
pub data Puzzle { hand: List<Habit>, seating: List<Habit>, par: Int }
  where 1 <= seating.size <= 5 and hand.size <= 9 and seating.all(habit => hand.has(habit))

pub Puzzle is Json

pub table Party | label: Str       | seats: Size | cards: Size {
  three         | "Party of three" | 3           | 6
  four          | "Party of four"  | 4           | 8
  five          | "Party of five"  | 5           | 9
}

// Some belt that can be loaded tells the real seating from each other that the cards allow.
pub spec fn has_one_answer(puzzle: Puzzle) -> Bool {
  every other: List<Habit> { not is_rival(other, puzzle) or can_be_exposed(other, puzzle) }
}

spec fn is_rival(other: [Habit], puzzle: Puzzle) -> Bool {
  is_drawn_from(puzzle.hand, other)
    and other.size == puzzle.seating.size
    and other != puzzle.seating
}

spec fn can_be_exposed(other: [Habit], puzzle: Puzzle) -> Bool {
  any plates: List<Dish> {
    plates.size <= belt_length and past(other, plates) != past(puzzle.seating, plates)
  }
}

// The same number always deals the same puzzle, and no other seating behaves like its own.
pub fn deal(party: Party, number: Int) -> Puzzle {
  claim result.seating.size == party.seats and result.hand.size == party.cards
  claim is_drawn_from(result.hand, result.seating)
  claim has_one_answer(result)

  var rng = random.stream(number, party.seats)
  loop {
    cards = rng.sample(Habit.all, party.cards)

    // No card is drawn twice, so no habit is seated twice.
    prove every later in 0..cards.size {
      every earlier in 0..later { cards[earlier] != cards[later] }
    }

    seating = rng.sample(cards, party.seats)

    // The hand is sorted so that its order gives nothing away.
    puzzle = Puzzle { hand: cards.sorted_by(habit => Int(habit)), seating, par: party.seats }

    // A monkey in the first seat would never see a gap, and so would never eat.
    if seating[0] == :monkey { continue }

    // One trial can pass by luck, when another seating differs from this on only a few belts.
    if passes_trial(puzzle, edit rng) and passes_trial(puzzle, edit rng) { return puzzle }
  }
}

// Whether a par's worth of random belts rules out every seating but the real one.
fn passes_trial(puzzle: Puzzle, edit rng: Rng) -> Bool {
  proved require is_drawn_from(puzzle.hand, puzzle.seating)
  claim if result { has_one_answer(puzzle) }

  belts = List.filled_by(puzzle.par, _ => random_belt(edit rng))
  clues = belts.map(plates => Clue(plates, serve(puzzle.seating, plates)))
  suspects = count_suspects(puzzle.hand, puzzle.seating.size, clues)

  spec rows = belts.map(plates => past(puzzle.seating, plates))
  proof count_of_belts(puzzle.hand, puzzle.seating.size, belts, rows, clues)
  prove every plates in belts { plates.size == belt_length }
  prove every other: List<Habit> {
    if suspects == 1 and is_rival(other, puzzle) { can_be_exposed(other, puzzle) }
  } by {
    only_one_fits(puzzle.hand, puzzle.seating, other, belts, rows)
  }

  suspects == 1
}

pub fn random_belt(edit rng: Rng) -> List<Dish> {
  List.filled_by(belt_length, _ => Dish.all[rng.below(Dish.all.size)])
}
