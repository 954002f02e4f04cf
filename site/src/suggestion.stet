// Choosing a belt that tells the seatings that are left apart.
import random
import ./belt { Row, belt_length, past, serve }
import ./habits { Dish, Habit }
import ./puzzle { random_belt }
import ./verdict { telling_belt }

// These bound the work. More of either finds slightly better belts, and takes longer.
const sample_size = 100
const ideas_to_try = 200

// Whichever of these seatings is real, the belt comes back in a way that rules out another.
pub spec fn rules_one_out(plates: [Dish], left: [List<Habit>]) -> Bool {
  every real in left {
    any other in left { past(other, plates) != past(real, plates) }
  }
}

pub spec fn are_all_alike(left: [List<Habit>]) -> Bool {
  every seating in left {
    every plates: List<Dish> {
      plates.size > belt_length or past(seating, plates) == past(left[0], plates)
    }
  }
}

// The same seatings always get the same belt. It's none if no belt can tell any two of them apart.
pub fn suggest_belt(left: [List<Habit>]) -> List<Dish>? {
  claim if result is some(plates) {
    1 <= plates.size <= belt_length and rules_one_out(plates, left)
  }

  claim if result is none { are_all_alike(left) }

  first = try left.first()
  idea = best_idea(left)
  returned = serve(first, idea)
  if left.any(other => serve(other, idea) != returned) { return idea }

  // Seatings that differ on very few belts can slip past every idea.
  for other in left {
    if telling_belt(first, other) is some(plates) { return plates }
  }

  none
}

// Of some random belts, the one that should leave the fewest of these seatings.
fn best_idea(left: [List<Habit>]) -> List<Dish> {
  claim result.size == belt_length

  var rng = random.new(1)
  sample = rng.sample(left, sample_size)
  ideas = List.filled_by(ideas_to_try, _ => random_belt(edit rng))
  ideas.min_by(plates => pairs_alike(sample, plates)) else panic("there are ideas")
}

// How many pairs of these seatings would send the belt back the same.
fn pairs_alike(seatings: [List<Habit>], plates: [Dish]) -> Int {
  var counts = Map<Row, Int>(), pairs = 0
  for seating in seatings {
    edit count = counts.get_or_insert(serve(seating, plates), 0)
    pairs += count
    count += 1
  }

  pairs
}
