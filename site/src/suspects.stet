// Counting and listing the seatings that could still be behind the curtain.
import ./belt { Row, left_by, pass_diner, past }
import ./habits { Dish, Habit }

part lemmas/suspects

// A belt as it reaches the seats that are still to be filled, and as it has to leave them.
pub type Clue { arriving: Row, returned: Row }

pub fn Clue.new(plates: [Dish], returned: [Dish?]) -> Clue {
  Clue { arriving: plates.map(dish => some(dish)), returned }
}

// Every way to fill the seats from these cards, with no card used twice.
pub spec fn seatings(cards: [Habit], seats: Int) -> List<List<Habit>> {
  claim every seating in result { seating.size == max(seats, 0) }

  if seats <= 0 { return [[]] }
  cards.flat_map(first => {
    seatings(cards.filter(other => other != first), seats - 1).map(rest => [first] + rest)
  })
}

pub spec fn is_drawn_from(cards: [Habit], seating: [Habit]) -> Bool {
  every at, habit in seating { cards.has(habit) and not seating[..at].has(habit) }
}

// How many seatings would turn each of these belts into the row that came back from it.
pub spec fn count_fitting(cards: [Habit], seats: Int, belts: [List<Dish>], rows: [Row]) -> Int {
  seatings(cards, seats).count(seating => fits_all(seating, belts, rows))
}

pub spec fn fits_all(seating: [Habit], belts: [List<Dish>], rows: [Row]) -> Bool {
  belts.size == rows.size and every at, plates in belts { past(seating, plates) == rows[at] }
}

// What these diners leave of a row that may have gaps already.
spec fn through(seating: [Habit], row: [Dish?]) -> [Dish?] {
  claim result.size == row.size
  claim every at in 0..row.size { row[at] is not none or result[at] is none }

  first = seating.first() else return row
  through(seating[1..], left_by(first, row))
}

pub spec fn explains(seating: [Habit], clues: [Clue]) -> Bool {
  opaque
  every clue in clues { through(seating, clue.arriving) == clue.returned }
}

// How many ways there are to fill the seats from these cards so that every clue is explained.
pub fn count_suspects(cards: [Habit], seats: Size, clues: [Clue]) -> Int {
  // Cutting the search short changes nothing: it's the count that trying every seating would give.
  claim result == seatings(cards, seats).count(seating => explains(seating, clues))

  if seats == 0 {
    return if clues.all(clue => clue.arriving == clue.returned) { 1 } else { 0 }
  }

  var count = 0
  for at, habit in cards {
    // The seatings are counted by who sits first.
    invariant count == cards[..at].sum(first => count_led_by(first, cards, seats, clues))

    proof count_of_overeater(habit, cards, seats, clues)
    downstream = past_diner(habit, clues) else continue
    proof count_downstream(habit, cards, seats, clues, downstream)
    count += count_suspects(cards.filter(other => other != habit), seats - 1, downstream)
  }

  proof count_by_first_seat(cards, seats, clues, cards.size)
  count
}

// The seatings that `count_suspects` counts. Building them is slower, so only a hint does.
pub fn list_suspects(cards: [Habit], seats: Size, clues: [Clue]) -> List<List<Habit>> {
  claim result == seatings(cards, seats).filter(seating => explains(seating, clues))

  if seats == 0 {
    return if clues.all(clue => clue.arriving == clue.returned) { [[]] } else { [] }
  }

  var found = List<List<Habit>>()
  for at, habit in cards {
    invariant found == cards[..at].flat_map(first => led_by(first, cards, seats, clues))

    proof list_of_overeater(habit, cards, seats, clues)
    downstream = past_diner(habit, clues) else continue
    proof list_downstream(habit, cards, seats, clues, downstream)
    rests = list_suspects(cards.filter(other => other != habit), seats - 1, downstream)
    found.append(rests.map(rest => [habit] + rest))
  }

  proof list_by_first_seat(cards, seats, clues, cards.size)
  found
}

spec fn are_downstream_of(habit: Habit, clues: [Clue], next: [Clue]) -> Bool {
  next.size == clues.size and every at, clue in clues {
    next[at].arriving == left_by(habit, clue.arriving) and next[at].returned == clue.returned
  }
}

spec fn overeats(habit: Habit, clue: Clue) -> Bool {
  any at, place in left_by(habit, clue.arriving) {
    place is none and at < clue.returned.size and clue.returned[at] is not none
  }
}

// The clues for the next seat, or none if this diner would eat a plate that came back. Nobody
// downstream could undo that, so most seatings are ruled out without being tried.
fn past_diner(habit: Habit, clues: [Clue]) -> List<Clue>? {
  claim if result is some(next) {
    are_downstream_of(habit, clues, next)
  } else {
    any clue in clues { overeats(habit, clue) }
  }

  var downstream = List<Clue>()
  for clue in clues {
    left = pass_diner(habit, clue.arriving)
    for at, place in left {
      if place is none and clue.returned[at] is not none { return none }
    }

    downstream.push(Clue { arriving: left, returned: clue.returned })
  }

  downstream
}
