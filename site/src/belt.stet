// What happens to a belt of plates as it passes a row of diners.
import ./habits { Appetite, Dish, Habit, card_takes }

pub const belt_length = 8

// The plates that can be sent round together.
pub type Belt = List<Dish> where 1 <= it.size <= belt_length

// A belt on its way round. None is a gap, where a plate has been taken.
pub type Row = List<Dish?>

// A row without the plates that this card takes.
pub spec fn left_by(habit: Habit, row: [Dish?]) -> [Dish?] {
  range_list(0, row.size).map(at => {
    if row[at] is some(dish) and card_takes(habit, row[..at], dish) { none } else { row[at] }
  })
}

// What gets past these diners. Each one's card is applied to what those upstream have left.
pub spec fn past(seating: [Habit], plates: [Dish]) -> [Dish?] {
  claim result.size == plates.size

  last = seating.last() else return plates.map(dish => some(dish))
  left_by(last, past(seating[..seating.size - 1], plates))
}

// What's left of a row after one diner, who comes to it with a fresh appetite.
pub fn pass_diner(habit: Habit, row: [Dish?]) -> Row {
  claim result.size == row.size
  claim every at in 0..row.size { result[at] is none or result[at] == row[at] }
  claim result == left_by(habit, row)

  var appetite = Appetite {}, left = Row()
  for place in row {
    invariant left == left_by(habit, row)[..left.size]
    invariant remembers(appetite, row[..left.size])
    invariant has_eaten(habit, appetite.plates_eaten, row[..left.size])

    if place is some(dish) {
      is_eaten = habit.wants(dish, appetite)
      appetite.see_plate(dish, is_eaten)
      left.push(if is_eaten { none } else { place })
    } else {
      appetite.see_gap()
      left.push(none)
    }
  }

  left
}

// An appetite sums up the plates and gaps that have gone by.
spec fn remembers(appetite: Appetite, earlier: [Dish?]) -> Bool {
  seen = earlier.filter(place => place is not none)
  appetite.plates_seen == seen.size
    and appetite.first == (if seen.size > 0 { seen[0] } else { none })
    and appetite.previous == (if seen.size > 0 { seen[seen.size - 1] } else { none })
    and appetite.has_seen_egg == seen.has(Dish.egg)
    and appetite.has_seen_shrimp == seen.has(Dish.shrimp)
    and appetite.has_seen_cucumber == seen.has(Dish.cucumber)
    and appetite.is_after_gap == (earlier.size > 0 and earlier[earlier.size - 1] is none)
}

// Only these three habits go by how much has been eaten.
spec fn has_eaten(habit: Habit, count: Int, earlier: [Dish?]) -> Bool {
  seen = earlier.filter(place => place is not none)
  match habit {
    :frog => count == min(seen.count(place => place == Dish.cucumber), 2)
    :mouse => count == if seen.has(Dish.salmon) or seen.has(Dish.shrimp) { 1 } else { 0 }
    :pig => count == if seen.find(Dish.shrimp) is some(at) { min(seen.size - at - 1, 2) } else { 0 }
    else => true
  }
}

// The belt as it reaches each seat, upstream first, and then as it comes back.
fn journey(seating: [Habit], plates: [Dish]) -> List<Row> {
  claim result.size == seating.size + 1
  claim every passed in 0..=seating.size { result[passed] == past(seating[..passed], plates) }

  var rows: List<Row> = [plates.map(dish => some(dish))]
  for seat, habit in seating {
    invariant rows.size == seat + 1 and every row in rows { is_left_of(plates, row) }
    invariant every passed in 0..=seat { rows[passed] == past(seating[..passed], plates) }
    invariant every later in 0..rows.size {
      every earlier in 0..later {
        every at in 0..plates.size {
          if rows[earlier][at] is none { rows[later][at] is none }
        }
      }
    }

    rows.push(pass_diner(habit, rows[seat]))
  }

  rows
}

// Each plate is in its own place or is gone, so the plates keep their order.
spec fn is_left_of(plates: [Dish], row: [Dish?]) -> Bool {
  row.size == plates.size
    and every at in 0..plates.size { row[at] is none or row[at] == plates[at] }
}

// What comes back when these plates pass these diners.
pub fn serve(seating: [Habit], plates: [Dish]) -> Row {
  claim is_left_of(plates, result)
  claim result == past(seating, plates)

  journey(seating, plates)[seating.size]
}

// A diner ate a plate if it reached their seat and went no further.
spec fn ate(rows: [Row], seat: Int, at: Int) -> Bool {
  rows[seat][at] is not none and rows[seat + 1][at] is none
}

// The seat of the diner who eats the plate at this place, or none if it comes back.
pub fn eater(seating: [Habit], plates: [Dish], at: Size) -> Size? {
  require at < plates.size

  // Every missing plate was eaten by exactly one diner, and nobody ate a plate that came back.
  claim (result is none) == (serve(seating, plates)[at] is not none)
  claim if result is some(seat) { seat < seating.size }
  claim every seat in 0..seating.size {
    ate(journey(seating, plates), seat, at) == (result == seat)
  }

  // A diner eats a plate exactly when it gets past those upstream, and their card takes it.
  claim every seat, habit in seating {
    arriving = past(seating[..seat], plates)
    (result == seat) == (arriving[at] is not none and card_takes(habit, arriving[..at], plates[at]))
  }

  rows = journey(seating, plates)
  rows[1..].find_where(row => row[at] is none)
}
