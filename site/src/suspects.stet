// The seatings that could still be behind the curtain.
import ./belt { serve }
import ./habits { Dish, Habit }

// Every way to fill this many seats from the hand, with no card used twice.
pub fn all_seatings(hand: [Habit], seats: Size) -> List<List<Habit>> {
  var seatings = List.filled(1, List<Habit>())
  for _ in 0..seats {
    seatings = seatings.flat_map(start => {
      hand.filter(habit => not start.has(habit)).map(habit => start + [habit])
    })
  }

  seatings
}

// Keeps the seatings that would have sent these plates back in just this way.
pub fn narrow(edit seatings: List<List<Habit>>, plates: [Dish], returned: [Dish?]) {
  seatings.retain(seating => serve(seating, plates) == returned)
}
