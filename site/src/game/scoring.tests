import ../helpers { plates_of }

test "stars go by how far the belts are over par" {
  (belts, stars) = each((0, 3), (2, 3), (3, 2), (4, 2), (5, 1))
  var game = game_of([:cat])
  for size in 1..=belts { _ = game.send(List.filled(size, Dish.egg)) }
  expect game.stars() == 0
  _ = game.judge([:cat])
  game.give_up()
  expect game.stars() == stars
}

test "a won replay earns one star, under par or over it" {
  var game = game_of([:cat])
  game.give_up()
  game = game.replay()
  for size in 1..=each(0, 2, 3, 5) { _ = game.send(List.filled(size, Dish.egg)) }
  expect game.best_stars() == 0
  _ = game.judge([:cat])
  expect game.best_stars() == 1
}

test "a hint costs one the first time, and counts against the stars" {
  var game = game_of([:cat]), guess = Guess(1)
  _ = game.send(plates_of("S"))
  guess.place(:fox, 0)
  for _ in 0..2 {
    expect game.ask(guess) == :not_in_seat(:fox, 0) and game.belts_used() == 2
  }

  expect game.ask(Guess(1)) == :in_seat(:cat, 0) and game.belts_used() == 3
  expect game.ask(guess) == :not_in_seat(:fox, 0) and game.belts_used() == 3
  guess.place(:cat, 0)
  expect game.ask(guess) == :only_one_left and game.belts_used() == 3
  _ = game.judge([:cat])
  expect game.stars() == 2 and game.notes.size == 2 and game.replay().belts_used() == 0
}
