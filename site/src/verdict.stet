// Whether any belt tells two seatings apart.
import ./belt { belt_length, past, serve }
import ./habits { Dish, Habit }

pub fn tells_apart(plates: [Dish], one: [Habit], other: [Habit]) -> Bool {
  serve(one, plates) != serve(other, plates)
}

// One of the shortest belts on which the seatings differ, or none if no belt that can be loaded
// shows a difference.
pub fn telling_belt(one: [Habit], other: [Habit]) -> List<Dish>? {
  claim if result is some(plates) {
    1 <= plates.size <= belt_length and past(one, plates) != past(other, plates)
  }

  claim if result is some(plates) {
    every shorter: List<Dish> {
      shorter.size >= plates.size or past(one, shorter) == past(other, shorter)
    }
  }

  claim if result is none {
    every plates: List<Dish> {
      plates.size > belt_length or past(one, plates) == past(other, plates)
    }
  }

  if one == other { return none }
  for size in 1..=belt_length {
    invariant every plates: List<Dish> {
      plates.size >= size or past(one, plates) == past(other, plates)
    }

    if search(one, other, [], size) is some(plates) { return plates }
  }

  none
}

// Tries every belt of this size that begins with `start`.
fn search(one: [Habit], other: [Habit], start: [Dish], size: Int) -> List<Dish>? {
  require start.size <= size <= belt_length
  claim if result is some(plates) { plates.size == size and tells_apart(plates, one, other) }
  claim if result is none {
    every plates: List<Dish> {
      if plates.size == size and plates[..start.size] == start {
        past(one, plates) == past(other, plates)
      }
    }
  }

  if start.size == size {
    return if tells_apart(start, one, other) { start } else { none }
  }

  for dish in Dish.all {
    if search(one, other, start + [dish], size) is some(plates) { return plates }
  }

  none
}
