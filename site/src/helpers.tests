// Tests spell a belt with a letter for each plate: Egg, Salmon, shrimP and Cucumber. A gap is a
// dot.
import ./habits { Dish, Habit }

table letter(place: Dish?) -> Str {
  some(:egg)      => "E"
  some(:salmon)   => "S"
  some(:shrimp)   => "P"
  some(:cucumber) => "C"
  none            => "."
}

pub fn plates_of(letters: Str) -> List<Dish> {
  List.filled_by(letters.size, at => {
    Dish.all.first_where(dish => letter(dish) == letters[at..at + 1]) else panic("not a dish")
  })
}

pub fn spell(row: [Dish?]) -> Text { row.map(place => letter(place)).join("") }

// Every way to fill this many seats from the hand, with no card used twice.
pub fn all_seatings(hand: [Habit], seats: Size) -> List<List<Habit>> {
  var seatings = List.filled(1, List<Habit>())
  for _ in 0..seats {
    seatings = seatings.flat_map(start => {
      hand.filter(habit => not start.has(habit)).map(habit => start + [habit])
    })
  }

  seatings
}
