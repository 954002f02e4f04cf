import random
import sim
import tasks
import ../helpers { all_seatings, plates_of }
import ../puzzle { random_belt }

test "each belt narrows the suspects" {
  var game = game_of([:cat, :fox])
  _ = game.send(plates_of("S"))
  _ = game.send(plates_of("EP"))
  _ = game.send(plates_of("ESE"))
  expect game.suspect_counts() == [12, 6, 2, 1]
}

// README.md's table of hints, read word for word. None stands for a suggested belt.
fn model_hint(hand: [Habit], left: [List<Habit>], guess: Guess) -> Hint? {
  var hints = List<Hint>()
  for seat, card in guess.seats {
    if card is some(habit) and left.count(seating => seating.find(habit) == seat) == 0 {
      hints.push(:not_in_seat(habit, seat))
    }
  }

  for habit in hand.filter(card => guess.crossed_out.has(card)) {
    if left.count(seating => seating.has(habit)) == left.size { hints.push(:dining(habit)) }
  }

  for seat, card in guess.seats {
    if card is none and Set.of(left.map(seating => seating[seat])).size == 1 {
      hints.push(:in_seat(left[0][seat], seat))
    }
  }

  if left.size == 1 { hints.push(:only_one_left) }
  hints.first()
}

test "a hint matches a model, and is the same whoever is behind the curtain" (seed: Int) {
  var rng = random.new(seed)

  // Some belt tells apart any two seatings of these cards.
  hand = rng.sample([Habit.fox, Habit.bear, Habit.owl, Habit.panda, Habit.pig], 5)
  real = rng.sample(hand, rng.between(1, 3))
  belts = List.filled_by(rng.below(3), _ => rng.sample(random_belt(edit rng), rng.between(1, 8)))
  left = all_seatings(hand, real.size).filter(seating => {
    belts.all(plates => serve(seating, plates) == serve(real, plates))
  })

  var guess = Guess(real.size)
  for habit in rng.sample(hand, rng.below(3)) { guess.toggle_crossed_out(habit) }
  for seat, habit in real {
    if rng.chance(0.5) {
      guess.place(if rng.chance(0.7) { habit } else { hand[seat] }, seat)
    }
  }

  [hint, twin] = [real, left[rng.below(left.size)]].map(seating => {
    var game = Game(Puzzle { hand, seating, par: 2 })
    for plates in belts { _ = game.send(plates) }
    game.ask(guess)
  }) else never

  expect hint == twin and hint.is_true_of(real)
  if hint is :try_belt(plates) {
    expect model_hint(hand, left, guess) is none
    expect Set.of(left.map(seating => serve(seating, plates))).size > 1
  } else {
    expect model_hint(hand, left, guess) == hint
  }
}

test "a puzzle that seats a habit twice gets no hint, since it could be false" {
  sim.allow_panics(1)
  expect tasks.isolated(() => {
    var game = game_of([:owl, :owl])
    game.ask(Guess(2))
  }) fails tasks.StopReport { .. }
}
