// How a seating, which may have empty seats, compares with a belt in the notebook.
import ./belt { eater, past }
import ./game { Round }
import ./habits { Dish, Habit }

// What becomes of a plate. A missing one that no known diner takes may have gone to a later seat.
pub type Fate = taken_by(Habit) | untaken | taken_later

// A meal is marked if the real diners did otherwise.
pub data Meal { fate: Fate, is_marked: Bool }

pub type Finding = nothing_to_compare | no_clash | matches | differs

// The cards before the first empty seat. There's no telling what reaches those after it.
fn leading_cards(seats: [Habit?]) -> List<Habit> {
  claim result.size <= seats.size and every seat, habit in result { seats[seat] == habit }
  claim result.size == seats.size or seats[result.size] is none

  var cards = List<Habit>()
  for card in seats { cards.push(card else break) }

  cards
}

// These diners left this round, and every card that's seated is one of them, in its own seat.
spec fn is_right_so_far(seats: [Habit?], real: [Habit], round: Round) -> Bool {
  round.returned == past(real, round.plates)
    and seats.size == real.size
    and every seat, card in seats { card is none or card == real[seat] }
}

pub fn meal_at(round: Round, seats: [Habit?], at: Size) -> Meal {
  require at < round.plates.size

  spec cards = leading_cards(seats)
  spec is_taken = past(cards, round.plates)[at] is none
  spec came_back = round.returned[at] is not none
  claim if is_taken {
    eater(cards, round.plates, at) is some(seat)
      and result == Meal { fate: :taken_by(cards[seat]), is_marked: came_back }
  } else if came_back or not seats.has(none) {
    result == Meal { fate: :untaken, is_marked: not came_back }
  } else {
    result == Meal { fate: :taken_later, is_marked: false }
  }

  // A player whose cards are all right is never blamed, whichever seats they've filled.
  claim every real: List<Habit> {
    not is_right_so_far(seats, real, round) or not result.is_marked
  }

  known = leading_cards(seats)
  prove every real: List<Habit> {
    if is_right_so_far(seats, real, round) {
      (past(known, round.plates)[at] is not none or round.returned[at] is none)
        and (known.size < seats.size or past(known, round.plates) == round.returned)
    }
  } by {
    eaten_stays_eaten(real, known.size, round.plates, at)
  }

  is_missing = round.returned[at] is none
  if eater(known, round.plates, at) is some(seat) {
    Meal { fate: :taken_by(known[seat]), is_marked: not is_missing }
  } else if is_missing and known.size < seats.size {
    Meal { fate: :taken_later, is_marked: false }
  } else {
    Meal { fate: :untaken, is_marked: is_missing }
  }
}

pub fn compare(round: Round, seats: [Habit?]) -> Finding {
  spec has_mark = any at in 0..round.plates.size { meal_at(round, seats, at).is_marked }
  claim (result == :nothing_to_compare) == (seats.is_empty() or seats[0] is none)
  claim if seats.size > 0 and not seats.has(none) {
    result == if round.fits(leading_cards(seats)) { Finding.matches } else { Finding.differs }
  }

  claim if seats.has(none) and seats[0] is not none {
    result == if has_mark { Finding.differs } else { Finding.no_clash }
  }

  claim every real: List<Habit> {
    not is_right_so_far(seats, real, round) or result != :differs
  }

  known = leading_cards(seats)
  prove every real: List<Habit> {
    if is_right_so_far(seats, real, round) and known.size == seats.size { real == known }
  }

  if known.is_empty() { return :nothing_to_compare }
  if known.size == seats.size {
    return if round.fits(known) { :matches } else { :differs }
  }

  for at in 0..round.plates.size {
    if meal_at(round, seats, at).is_marked { return :differs }
  }

  :no_clash
}

// No later seat can put back a plate that the first seats have taken.
proof fn eaten_stays_eaten(seating: [Habit], passed: Int, plates: [Dish], at: Int) {
  require 0 <= passed <= seating.size and 0 <= at < plates.size
  claim past(seating[..passed], plates)[at] is not none or past(seating, plates)[at] is none

  if passed < seating.size {
    eaten_stays_eaten(seating[..seating.size - 1], passed, plates, at)
  }
}
