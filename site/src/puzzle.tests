import crc
import json
import ./helpers { all_seatings }
import ./nights { nights }

// Plays without peeking. It thinks up some belts, and sends the one with the most possible
// outcomes.
fn belts_to_solve(puzzle: Puzzle) -> Int {
  var rng = random.new(1), seatings = all_seatings(puzzle.hand, puzzle.seating.size), sent = 0
  while seatings.size > 1 and sent < 20 {
    sample = rng.sample(seatings, 60)
    ideas = List.filled_by(40, _ => random_belt(edit rng))
    best = ideas.max_by(plates => Set.of(sample.map(seating => serve(seating, plates))).size)
      else panic("there are ideas")
    returned = serve(puzzle.seating, best)
    seatings.retain(seating => serve(seating, best) == returned)
    sent += 1
  }

  sent
}

test "each night has one answer, which can be found within par" {
  puzzle = nights[each(0..nights.size)].puzzle
  expect belts_to_solve(puzzle) <= puzzle.par
}

test "each deal has one answer, which can be found within par" {
  party = each(Party.three, Party.four, Party.five)
  puzzle = deal(party, each(1..=15))
  expect Set.of(puzzle.hand).size == party.cards
  expect Set.of(puzzle.seating).size == party.seats
  expect belts_to_solve(puzzle) <= puzzle.par
}

test "any number deals the same puzzle each time" (number: Int) {
  expect deal(:three, number) == deal(:three, number)
}

test "different numbers deal different puzzles" { expect deal(:four, 1) != deal(:four, 2) }

// These are what the first release dealt. If an edit changes them, it has changed the diners at
// addresses that people have shared, so mend the edit and leave these as they are.
test "a number deals the puzzle that it always has" {
  expect deal(:three, 1) == Puzzle {
    hand: [:cat, :owl, :frog, :panda, :dog, :monkey],
    seating: [:panda, :monkey, :owl],
    par: 3,
  }

  expect deal(:four, 1234).seating == [:mouse, :owl, :dog, :monkey]
  expect deal(:four, -7).seating == [:mouse, :monkey, :owl, :pig]
  expect deal(:five, 99_999).seating == [:pig, :panda, :fox, :owl, :dog]
}

// A change in which draws the dealer turns down shows in only a few numbers, so this takes in more.
test "the first forty numbers deal the puzzles that they always have" {
  (party, checksum) =
    each((Party.three, 3141911515), (Party.four, 4126345869), (Party.five, 1695849786))
  expect checksum_of_deals(party, 40) == checksum
}

fn checksum_of_deals(party: Party, count: Size) -> Int {
  crc.crc32(0, json.encode(List.filled_by(count, at => deal(party, at + 1))))
}

test "a night uses each card once, and its hand's order gives no seat away" {
  puzzle = nights[each(0..nights.size)].puzzle
  expect puzzle.hand == Habit.all.filter(habit => puzzle.hand.has(habit))
  expect Set.of(puzzle.seating).size == puzzle.seating.size
}
