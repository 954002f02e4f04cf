// What happens to a belt of plates as it passes a row of diners.
import ./habits { Appetite, Dish, Habit }

pub const belt_length = 8

// A belt on its way round. None is a gap, where a plate has been taken.
pub type Row = List<Dish?>

// What's left of a row after one diner, who comes to it with a fresh appetite.
pub fn pass_diner(habit: Habit, row: [Dish?]) -> Row {
  claim result.size == row.size
  claim every at in 0..row.size { result[at] is none or result[at] == row[at] }

  var appetite = Appetite {}, left = Row()
  for place in row {
    if place is some(dish) {
      is_eaten = habit.wants(dish, appetite)
      appetite.see_plate(dish, is_eaten)
      left.push(if is_eaten { none } else { place })
    } else {
      appetite.see_gap()
      left.push(none)
    }
  }

  left
}

// The belt as it reaches each seat, upstream first, and then as it comes back.
fn journey(seating: [Habit], plates: [Dish]) -> List<Row> {
  var rows: List<Row> = [plates.map(dish => some(dish))]
  for seat, habit in seating {
    invariant rows.size == seat + 1 and every row in rows { is_left_of(plates, row) }
    invariant every at in 0..plates.size { rows[0][at] is not none }
    invariant every later in 0..rows.size {
      every earlier in 0..later {
        every at in 0..plates.size {
          if rows[earlier][at] is none { rows[later][at] is none }
        }
      }
    }

    rows.push(pass_diner(habit, rows[seat]))
  }

  rows
}

// Each plate is in its own place or is gone, so the plates keep their order.
spec fn is_left_of(plates: [Dish], row: [Dish?]) -> Bool {
  row.size == plates.size
    and every at in 0..plates.size { row[at] is none or row[at] == plates[at] }
}

// What comes back when these plates pass these diners.
pub fn serve(seating: [Habit], plates: [Dish]) -> Row {
  claim is_left_of(plates, result)

  journey(seating, plates)[seating.size]
}

// A diner ate a plate if it reached their seat and went no further.
spec fn ate(rows: [Row], seat: Int, at: Int) -> Bool {
  rows[seat][at] is not none and rows[seat + 1][at] is none
}

// The seat of the diner who eats the plate at this place, or none if it comes back.
pub fn eater(seating: [Habit], plates: [Dish], at: Size) -> Size? {
  require at < plates.size

  // Every missing plate was eaten by exactly one diner, and nobody ate a plate that came back.
  claim (result is none) == (serve(seating, plates)[at] is not none)
  claim if result is some(seat) { seat < seating.size }
  claim every seat in 0..seating.size {
    ate(journey(seating, plates), seat, at) == (result == seat)
  }

  rows = journey(seating, plates)
  rows[1..].find_where(row => row[at] is none)
}
