// Counting the seatings that could still be behind the curtain.
import ./belt { Row, pass_diner }
import ./habits { Dish, Habit }

// A belt as it reaches the seats that are still to be filled, and as it has to leave them.
pub type Clue { arriving: Row, returned: Row }

pub fn Clue.new(plates: [Dish], returned: [Dish?]) -> Clue {
  Clue { arriving: plates.map(dish => some(dish)), returned }
}

// How many ways there are to fill the seats from these cards so that every clue is explained.
pub fn count_suspects(cards: [Habit], seats: Size, clues: [Clue]) -> Int {
  if seats == 0 {
    return if clues.all(clue => clue.arriving == clue.returned) { 1 } else { 0 }
  }

  var count = 0
  for habit in cards {
    downstream = past_diner(habit, clues) else continue
    count += count_suspects(cards.filter(other => other != habit), seats - 1, downstream)
  }

  count
}

// The clues for the next seat, or none if this diner would eat a plate that came back. Nobody
// downstream could undo that, so most seatings are ruled out without being tried.
fn past_diner(habit: Habit, clues: [Clue]) -> List<Clue>? {
  var downstream = List<Clue>()
  for clue in clues {
    left = pass_diner(habit, clue.arriving)
    for at, place in left {
      if place is none and clue.returned[at] is not none { return none }
    }

    downstream.push(Clue { arriving: left, returned: clue.returned })
  }

  downstream
}
