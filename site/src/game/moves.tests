import ../helpers { plates_of, spell }

test "diners start each belt afresh" {
  var game = game_of([:frog, :fox])
  _ = game.send(plates_of("CCE"))
  _ = game.send(plates_of("SCC"))

  // The frog is hungry again, and the fox has forgotten the egg roll that ended the first belt.
  expect game.rounds.map(round => spell(round.returned)) == ["..E", "S.."]
}

test "a belt that's sent twice counts once" {
  var game = game_of([:cat])
  expect game.send(plates_of("SE")) == 0
  expect game.send(plates_of("ES")) == 1
  expect game.send(plates_of("SE")) == 0
  expect game.belts_used() == 2
}

test "a wrong seating costs two belts, and nothing once the evidence is in" {
  var game = game_of([:cat, :fox])
  _ = game.send(plates_of("S"))
  for _ in 0..2 {
    expect game.judge([:fox, :cat]) == :rejected(1)
    expect game.belts_used() == 3
  }

  expect game.rounds[1].plates == plates_of("ESE")
  expect game.outcome == :playing
}

test "a seating that no belt can tell from the real one wins" {
  var game = game_of([:cat, :frog])
  expect game.judge([:frog, :cat]) == :accepted
}
