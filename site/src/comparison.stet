// How a seating, which may have empty seats, compares with a belt in the notebook.
import ./belt { eater, past }
import ./game { Round }
import ./habits { Habit }

// What becomes of a plate. A missing one that no known diner takes may have gone to a later seat.
pub type Fate = taken_by(Habit) | untaken | taken_later

// A meal is marked if the real diners did otherwise.
pub data Meal { fate: Fate, is_marked: Bool }

pub type Finding = nothing_to_compare | no_clash | matches | differs

// The cards before the first empty seat. There's no telling what reaches those after it.
fn leading_cards(seats: [Habit?]) -> List<Habit> {
  claim result.size <= seats.size and every seat, habit in result { seats[seat] == habit }
  claim result.size == seats.size or seats[result.size] is none

  var cards = List<Habit>()
  for card in seats { cards.push(card else break) }

  cards
}

// Every card that's seated is in its real seat.
spec fn is_right_so_far(seats: [Habit?], real: [Habit]) -> Bool {
  seats.size == real.size and every seat, card in seats { card is none or card == real[seat] }
}

pub fn meal_at(round: Round, seats: [Habit?], at: Size) -> Meal {
  require at < round.plates.size

  spec cards = leading_cards(seats)
  spec is_taken = past(cards, round.plates)[at] is none
  spec came_back = round.returned[at] is not none
  claim if is_taken {
    eater(cards, round.plates, at) is some(seat)
      and result == Meal { fate: :taken_by(cards[seat]), is_marked: came_back }
  } else if came_back or not seats.has(none) {
    result == Meal { fate: :untaken, is_marked: not came_back }
  } else {
    result == Meal { fate: :taken_later, is_marked: false }
  }

  known = leading_cards(seats)
  is_missing = round.returned[at] is none
  if eater(known, round.plates, at) is some(seat) {
    Meal { fate: :taken_by(known[seat]), is_marked: not is_missing }
  } else if is_missing and known.size < seats.size {
    Meal { fate: :taken_later, is_marked: false }
  } else {
    Meal { fate: :untaken, is_marked: is_missing }
  }
}

pub fn compare(round: Round, seats: [Habit?]) -> Finding {
  spec has_mark = any at in 0..round.plates.size { meal_at(round, seats, at).is_marked }
  claim (result == :nothing_to_compare) == (seats.is_empty() or seats[0] is none)
  claim if seats.size > 0 and not seats.has(none) {
    result == if round.fits(leading_cards(seats)) { Finding.matches } else { Finding.differs }
  }

  claim if seats.has(none) and seats[0] is not none {
    result == if has_mark { Finding.differs } else { Finding.no_clash }
  }

  known = leading_cards(seats)
  if known.is_empty() { return :nothing_to_compare }
  if known.size == seats.size {
    return if round.fits(known) { :matches } else { :differs }
  }

  for at in 0..round.plates.size {
    if meal_at(round, seats, at).is_marked { return :differs }
  }

  :no_clash
}

// The notebook never blames a player whose cards are all right, whichever seats they've filled.
pub proof fn right_cards_never_clash(round: Round, seats: [Habit?], real: [Habit]) {
  require round.returned == past(real, round.plates) and is_right_so_far(seats, real)
  claim every at in 0..round.plates.size { not meal_at(round, seats, at).is_marked }
  claim compare(round, seats) != :differs
}
