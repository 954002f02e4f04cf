import ./helpers { all_seatings }
import ./nights { nights }
import ./puzzle { Party, Puzzle, deal }

// Sends only suggested belts, until one seating is left.
fn belts_to_solve(puzzle: Puzzle) -> Int {
  var left = all_seatings(puzzle.hand, puzzle.seating.size), sent = 0
  while left.size > 1 {
    plates = suggest_belt(left) else panic("no belt was suggested")
    before = left.size
    left.retain(seating => serve(seating, plates) == serve(puzzle.seating, plates))
    expect left.size < before
    sent += 1
  }

  sent
}

test "on each night, suggested belts leave one seating within par" {
  puzzle = nights[each(0..nights.size)].puzzle
  expect belts_to_solve(puzzle) <= puzzle.par
}

test "seatings that no belt can tell apart get no belt" {
  expect suggest_belt([[:cat, :frog], [:frog, :cat]]) is none
}

test "seatings that no random idea tells apart still get a belt that does" {
  one: List<Habit> = [:owl, :penguin, :fox, :rabbit, :panda]
  other: List<Habit> = [:owl, :penguin, :fox, :panda, :rabbit]
  idea = best_idea([one, other])
  expect serve(one, idea) == serve(other, idea)
  expect suggest_belt([one, other]) is some(plates) and serve(one, plates) != serve(other, plates)
}
