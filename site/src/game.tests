import ./helpers { plates_of, spell }

fn game_of(seating: [Habit]) -> Game {
  Game(Puzzle { hand: [:cat, :fox, :owl, :frog], seating, par: 2 })
}

test "diners start each belt afresh" {
  var game = game_of([:frog, :fox])
  _ = game.send(plates_of("CCE"))
  _ = game.send(plates_of("SCC"))

  // The frog is hungry again, and the fox has forgotten the egg roll that ended the first belt.
  expect game.rounds.map(round => spell(round.returned)) == ["..E", "S.."]
}

test "a belt that's sent twice counts once" {
  var game = game_of([:cat])
  expect game.send(plates_of("SE")) == 0
  expect game.send(plates_of("ES")) == 1
  expect game.send(plates_of("SE")) == 0
  expect game.belts_used() == 2
}

test "a wrong seating costs two belts, and nothing once the evidence is in" {
  var game = game_of([:cat, :fox])
  _ = game.send(plates_of("S"))
  for _ in 0..2 {
    expect game.judge([:fox, :cat]) == :rejected(1)
    expect game.belts_used() == 3
  }

  expect game.rounds[1].plates == plates_of("ESE")
  expect game.outcome == :playing
}

test "a seating that no belt can tell from the real one wins" {
  var game = game_of([:cat, :frog])
  expect game.judge([:frog, :cat]) == :accepted
}

test "stars go by how far the belts are over par" {
  (belts, stars) = each((0, 3), (2, 3), (3, 2), (4, 2), (5, 1))
  var game = game_of([:cat])
  for size in 1..=belts { _ = game.send(List.filled(size, Dish.egg)) }
  expect game.stars() == 0
  _ = game.judge([:cat])
  game.give_up()
  expect game.stars() == stars
}

test "a won replay earns one star, under par or over it" {
  var game = game_of([:cat])
  game.give_up()
  game = game.replay()
  for size in 1..=each(0, 2, 3, 5) { _ = game.send(List.filled(size, Dish.egg)) }
  expect game.best_stars() == 0
  _ = game.judge([:cat])
  expect game.best_stars() == 1
}

test "each belt narrows the suspects" {
  var game = game_of([:cat, :fox])
  _ = game.send(plates_of("S"))
  _ = game.send(plates_of("EP"))
  _ = game.send(plates_of("ESE"))
  expect game.suspect_counts() == [12, 6, 2, 1]
}
