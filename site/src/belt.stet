// What happens to a belt of plates as it passes a row of diners.
import ./habits { Appetite, Dish, Habit }

pub const belt_length = 8

// A belt on its way round. None is a gap, where a plate has been taken.
pub type Row = List<Dish?>

// What's left of a row after one diner, who comes to it with a fresh appetite.
pub fn pass_diner(habit: Habit, row: [Dish?]) -> Row {
  claim result.size == row.size
  claim every at in 0..row.size { result[at] is none or result[at] == row[at] }

  var appetite = Appetite {}, left = Row()
  for place in row {
    if place is some(dish) {
      is_eaten = habit.wants(dish, appetite)
      appetite.see_plate(dish, is_eaten)
      left.push(if is_eaten { none } else { place })
    } else {
      appetite.see_gap()
      left.push(none)
    }
  }

  left
}

// What comes back when these plates pass these diners, of whom the first is furthest upstream.
pub fn serve(seating: [Habit], plates: [Dish]) -> Row {
  // Each plate comes back in its own place or not at all, so the plates keep their order.
  claim result.size == plates.size
  claim every at in 0..plates.size { result[at] is none or result[at] == plates[at] }

  last = seating.last() else return plates.map(dish => some(dish))
  pass_diner(last, serve(seating[..seating.size - 1], plates))
}

// A diner ate a plate if it reached their seat and went no further.
spec fn ate(seating: [Habit], plates: [Dish], seat: Int, at: Int) -> Bool {
  require 0 <= seat < seating.size and 0 <= at < plates.size

  serve(seating[..seat], plates)[at] is not none and serve(seating[..seat + 1], plates)[at] is none
}

// The seat of the diner who eats the plate at this place, or none if it comes back.
pub fn eater(seating: [Habit], plates: [Dish], at: Size) -> Size? {
  require at < plates.size

  // Every missing plate was eaten by exactly one diner, and nobody ate a plate that came back.
  claim (result is none) == (serve(seating, plates)[at] is not none)
  claim if result is some(seat) { seat < seating.size }
  claim every seat in 0..seating.size { ate(seating, plates, seat, at) == (result == seat) }

  if seating.is_empty() { return none }
  last = seating.size - 1
  if eater(seating[..last], plates, at) is some(upstream) { return upstream }
  if serve(seating, plates)[at] is none { last } else { none }
}
