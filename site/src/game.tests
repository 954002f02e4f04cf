import random
import sim
import tasks
import ./helpers { all_seatings, plates_of, spell }
import ./puzzle { random_belt }

fn game_of(seating: [Habit]) -> Game {
  Game(Puzzle { hand: [:cat, :fox, :owl, :frog], seating, par: 2 })
}

test "diners start each belt afresh" {
  var game = game_of([:frog, :fox])
  _ = game.send(plates_of("CCE"))
  _ = game.send(plates_of("SCC"))

  // The frog is hungry again, and the fox has forgotten the egg roll that ended the first belt.
  expect game.rounds.map(round => spell(round.returned)) == ["..E", "S.."]
}

test "a belt that's sent twice counts once" {
  var game = game_of([:cat])
  expect game.send(plates_of("SE")) == 0
  expect game.send(plates_of("ES")) == 1
  expect game.send(plates_of("SE")) == 0
  expect game.belts_used() == 2
}

test "a wrong seating costs two belts, and nothing once the evidence is in" {
  var game = game_of([:cat, :fox])
  _ = game.send(plates_of("S"))
  for _ in 0..2 {
    expect game.judge([:fox, :cat]) == :rejected(1)
    expect game.belts_used() == 3
  }

  expect game.rounds[1].plates == plates_of("ESE")
  expect game.outcome == :playing
}

test "a game continues an earlier one until it ends, and no later game does" {
  var game = game_of([:cat])
  if each(false, true) { game = game.replay() }
  if each(false, true) { _ = game.send(plates_of("S")) } else { _ = game.ask(Guess(1)) }
  earlier = copy game
  _ = game.send(plates_of("E"))
  expect earlier.continues(earlier) and game.continues(earlier) and not earlier.continues(game)
  game.give_up()
  expect not game.continues(earlier)
  game = game.replay()
  _ = game.send(plates_of("C"))
  expect not game.continues(earlier)
}

test "a seating that no belt can tell from the real one wins" {
  var game = game_of([:cat, :frog])
  expect game.judge([:frog, :cat]) == :accepted
}

test "stars go by how far the belts are over par" {
  (belts, stars) = each((0, 3), (2, 3), (3, 2), (4, 2), (5, 1))
  var game = game_of([:cat])
  for size in 1..=belts { _ = game.send(List.filled(size, Dish.egg)) }
  expect game.stars() == 0
  _ = game.judge([:cat])
  game.give_up()
  expect game.stars() == stars
}

test "a won replay earns one star, under par or over it" {
  var game = game_of([:cat])
  game.give_up()
  game = game.replay()
  for size in 1..=each(0, 2, 3, 5) { _ = game.send(List.filled(size, Dish.egg)) }
  expect game.best_stars() == 0
  _ = game.judge([:cat])
  expect game.best_stars() == 1
}

test "each belt narrows the suspects" {
  var game = game_of([:cat, :fox])
  _ = game.send(plates_of("S"))
  _ = game.send(plates_of("EP"))
  _ = game.send(plates_of("ESE"))
  expect game.suspect_counts() == [12, 6, 2, 1]
}

test "a hint costs one the first time, and counts against the stars" {
  var game = game_of([:cat]), guess = Guess(1)
  _ = game.send(plates_of("S"))
  guess.place(:fox, 0)
  for _ in 0..2 {
    expect game.ask(guess) == :not_in_seat(:fox, 0) and game.belts_used() == 2
  }

  expect game.ask(Guess(1)) == :in_seat(:cat, 0) and game.belts_used() == 3
  expect game.ask(guess) == :not_in_seat(:fox, 0) and game.belts_used() == 3
  guess.place(:cat, 0)
  expect game.ask(guess) == :only_one_left and game.belts_used() == 3
  _ = game.judge([:cat])
  expect game.stars() == 2 and game.notes.size == 2 and game.replay().belts_used() == 0
}

// README.md's table of hints, read word for word. None stands for a suggested belt.
fn model_hint(hand: [Habit], left: [List<Habit>], guess: Guess) -> Hint? {
  var hints = List<Hint>()
  for seat, card in guess.seats {
    if card is some(habit) and left.count(seating => seating.find(habit) == seat) == 0 {
      hints.push(:not_in_seat(habit, seat))
    }
  }

  for habit in hand.filter(card => guess.crossed_out.has(card)) {
    if left.count(seating => seating.has(habit)) == left.size { hints.push(:dining(habit)) }
  }

  for seat, card in guess.seats {
    if card is none and Set.of(left.map(seating => seating[seat])).size == 1 {
      hints.push(:in_seat(left[0][seat], seat))
    }
  }

  if left.size == 1 { hints.push(:only_one_left) }
  hints.first()
}

test "a hint matches a model, and is the same whoever is behind the curtain" (seed: Int) {
  var rng = random.new(seed)

  // Some belt tells apart any two seatings of these cards.
  hand = rng.sample([Habit.fox, Habit.bear, Habit.owl, Habit.panda, Habit.pig], 5)
  real = rng.sample(hand, rng.between(1, 3))
  belts = List.filled_by(rng.below(3), _ => rng.sample(random_belt(edit rng), rng.between(1, 8)))
  left = all_seatings(hand, real.size).filter(seating => {
    belts.all(plates => serve(seating, plates) == serve(real, plates))
  })

  var guess = Guess(real.size)
  for habit in rng.sample(hand, rng.below(3)) { guess.toggle_crossed_out(habit) }
  for seat, habit in real {
    if rng.chance(0.5) {
      guess.place(if rng.chance(0.7) { habit } else { hand[seat] }, seat)
    }
  }

  [hint, twin] = [real, left[rng.below(left.size)]].map(seating => {
    var game = Game(Puzzle { hand, seating, par: 2 })
    for plates in belts { _ = game.send(plates) }
    game.ask(guess)
  }) else never

  expect hint == twin and hint.is_true_of(real)
  if hint is :try_belt(plates) {
    expect model_hint(hand, left, guess) is none
    expect Set.of(left.map(seating => serve(seating, plates))).size > 1
  } else {
    expect model_hint(hand, left, guess) == hint
  }
}

test "a puzzle that seats a habit twice gets no hint, since it could be false" {
  sim.allow_panics(1)
  expect tasks.isolated(() => {
    var game = game_of([:owl, :owl])
    game.ask(Guess(2))
  }) fails tasks.StopReport { .. }
}
