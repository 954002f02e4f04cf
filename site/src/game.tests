import ./helpers { plates_of }

fn game_of(seating: [Habit]) -> Game {
  Game(Puzzle { hand: [:cat, :fox, :owl, :frog], seating, par: 2 })
}

test "a game continues an earlier one until it ends, and no later game does" {
  var game = game_of([:cat])
  if each(false, true) { game = game.replay() }
  if each(false, true) { _ = game.send(plates_of("S")) } else { _ = game.ask(Guess(1)) }
  earlier = copy game
  _ = game.send(plates_of("E"))
  expect earlier.continues(earlier) and game.continues(earlier) and not earlier.continues(game)
  game.give_up()
  expect not game.continues(earlier)
  game = game.replay()
  _ = game.send(plates_of("C"))
  expect not game.continues(earlier)
}
