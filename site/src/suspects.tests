import random
import ./belt { serve }
import ./helpers { all_seatings }
import ./puzzle { random_belt }

test "with no clues, every order of every choice of cards is a suspect" {
  expect count_suspects([:cat, :fox, :owl, :dog, :pig], 3, []) == 5 * 4 * 3
}

test "a belt rules out the seatings that would have left something else" {
  clue = Clue([:egg, :salmon, :shrimp], [some(Dish.egg), none, none])

  // They are Cat then Fox, Owl then Cat, and Owl then Fox.
  expect count_suspects([:cat, :fox, :owl], 2, [clue]) == 3
}

test "the count and the list are the same as trying every seating" (seed: Int) {
  var rng = random.new(seed)
  hand = rng.sample(Habit.all, 6)
  real = rng.sample(hand, rng.between(1, 4))
  belts = List.filled_by(rng.between(1, 3), _ => random_belt(edit rng))
  expected = all_seatings(hand, real.size).filter(seating => {
    belts.all(plates => serve(seating, plates) == serve(real, plates))
  })

  clues = belts.map(plates => Clue(plates, serve(real, plates)))
  expect count_suspects(hand, real.size, clues) == expected.size
  expect list_suspects(hand, real.size, clues) == expected
}
