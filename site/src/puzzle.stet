// A puzzle, and how one is dealt at random.
import json { Json }
import random { Rng }
import ./belt { belt_length, serve }
import ./habits { Dish, Habit }
import ./suspects { Clue, count_suspects }

// `hand` has the cards that the player is offered, and `seating` the hidden diners, upstream first.
pub data Puzzle { hand: List<Habit>, seating: List<Habit>, par: Int }
  where 1 <= seating.size <= 5 and hand.size <= 9 and seating.all(habit => hand.has(habit))

pub Puzzle is Json

pub table Party | label: Str       | seats: Size | cards: Size {
  three         | "Party of three" | 3           | 6
  four          | "Party of four"  | 4           | 8
  five          | "Party of five"  | 5           | 9
}

// The same number always deals the same puzzle, and no other seating behaves like its own.
pub fn deal(party: Party, number: Int) -> Puzzle {
  var rng = random.stream(number, party.seats)
  loop {
    cards = rng.sample(Habit.all, party.cards)
    seating = rng.sample(cards, party.seats)

    // The hand is sorted so that its order gives nothing away.
    puzzle = Puzzle { hand: cards.sorted_by(habit => Int(habit)), seating, par: party.seats }

    // A monkey in the first seat would never see a gap, and so would never eat.
    if seating[0] == :monkey { continue }

    // One trial can pass by luck, when another seating differs from this on only a few belts.
    if passes_trial(puzzle, edit rng) and passes_trial(puzzle, edit rng) { return puzzle }
  }
}

// Whether a par's worth of random belts rules out every seating but the real one.
fn passes_trial(puzzle: Puzzle, edit rng: Rng) -> Bool {
  belts = List.filled_by(puzzle.par, _ => random_belt(edit rng))
  clues = belts.map(plates => Clue(plates, serve(puzzle.seating, plates)))
  count_suspects(puzzle.hand, puzzle.seating.size, clues) == 1
}

pub fn random_belt(edit rng: Rng) -> List<Dish> {
  List.filled_by(belt_length, _ => Dish.all[rng.below(Dish.all.size)])
}
