import ./helpers { all_seatings }
import ./nights { nights }

// Plays without peeking. It thinks up some belts, and sends the one with the most possible
// outcomes.
fn belts_to_solve(puzzle: Puzzle) -> Int {
  var rng = random.new(1), seatings = all_seatings(puzzle.hand, puzzle.seating.size), sent = 0
  while seatings.size > 1 and sent < 20 {
    sample = rng.sample(seatings, 60)
    ideas = List.filled_by(40, _ => random_belt(edit rng))
    best = ideas.max_by(plates => Set.of(sample.map(seating => serve(seating, plates))).size)
      else panic("there are ideas")
    returned = serve(puzzle.seating, best)
    seatings.retain(seating => serve(seating, best) == returned)
    sent += 1
  }

  sent
}

test "each night has one answer, which can be found within par" {
  puzzle = nights[each(0..10)].puzzle
  expect belts_to_solve(puzzle) <= puzzle.par
}

test "each deal has one answer, which can be found within par" {
  party = each(Party.three, Party.four, Party.five)
  puzzle = deal(party, each(1..=15))
  expect Set.of(puzzle.hand).size == party.cards
  expect Set.of(puzzle.seating).size == party.seats
  expect belts_to_solve(puzzle) <= puzzle.par
}

test "any number deals the same puzzle each time" (number: Int) {
  expect deal(:three, number) == deal(:three, number)
}

test "different numbers deal different puzzles" { expect deal(:four, 1) != deal(:four, 2) }
