// Which hint a player gets. Nothing here is told who is behind the curtain.
import json { Json }
import ./belt { Belt }
import ./guess { Guess }
import ./habits { Habit }
import ./suggestion { are_all_alike, rules_one_out, suggest_belt }

// Seats are counted from zero. Only a puzzle that has several answers can come to `all_alike`.
pub type Hint =
  | not_in_seat(habit: Habit, seat: Size)
  | dining(habit: Habit)
  | in_seat(habit: Habit, seat: Size)
  | try_belt(plates: Belt)
  | only_one_left
  | all_alike

pub Hint is Json

pub fn Hint.is_free(self) -> Bool { self is :only_one_left | :all_alike }

// Whether these diners are as the hint says. The last three kinds name no diner.
pub fn Hint.is_true_of(self, seating: [Habit]) -> Bool {
  match self {
    :not_in_seat(habit, seat) => seat < seating.size and seating[seat] != habit
    :dining(habit) => seating.has(habit)
    :in_seat(habit, seat) => seat < seating.size and seating[seat] == habit
    :try_belt(_) | :only_one_left | :all_alike => true
  }
}

// When each kind of hint may be given.
pub spec fn applies(hint: Hint, hand: [Habit], left: [List<Habit>], guess: Guess) -> Bool {
  match hint {
    :not_in_seat(habit, seat) => seat < guess.seats.size
      and guess.seats[seat] == habit
      and every seating in left { seating[seat] != habit }
    :dining(habit) => hand.has(habit)
      and guess.crossed_out.has(habit)
      and every seating in left { seating.has(habit) }
    :in_seat(habit, seat) => seat < guess.seats.size
      and guess.seats[seat] is none
      and every seating in left { seating[seat] == habit }
    :try_belt(plates) => left.size > 1 and rules_one_out(plates, left)
    :only_one_left => left.size == 1 and guess.seats == left[0].map(habit => some(habit))
    :all_alike => left.size > 1 and are_all_alike(left)
  }
}

// Hints are ranked by their kind, and then by the seat or by the card's place in the hand.
spec fn rank(hint: Hint, hand: [Habit]) -> (Int, Int) {
  match hint {
    :not_in_seat(_, seat) => (1, seat)
    :dining(habit) => (2, hand.find(habit) else hand.size)
    :in_seat(_, seat) => (3, seat)
    :try_belt(_) => (4, 0)
    :only_one_left | :all_alike => (5, 0)
  }
}

pub spec fn is_first_to_apply(
  hint: Hint,
  hand: [Habit],
  left: [List<Habit>],
  guess: Guess,
) -> Bool {
  applies(hint, hand, left, guess) and every other: Hint {
    not applies(other, hand, left, guess) or rank(hint, hand) <= rank(other, hand)
  }
}

// `left` has the seatings that fit the notebook.
pub fn choose_hint(hand: [Habit], left: [List<Habit>], guess: Guess) -> Hint {
  proved require left.size > 0 and every seating in left { seating.size == guess.seats.size }
  claim is_first_to_apply(result, hand, left, guess)
  claim every seating in left { result.is_true_of(seating) }

  for seat, card in guess.seats {
    invariant every earlier in 0..seat {
      if guess.seats[earlier] is some(placed) {
        any seating in left { seating[earlier] == placed }
      }
    }

    if card is some(habit) and left.all(seating => seating[seat] != habit) {
      return :not_in_seat(habit, seat)
    }
  }

  for at, habit in hand {
    invariant every earlier in hand[..at] { not applies(:dining(earlier), hand, left, guess) }

    if guess.crossed_out.has(habit) and left.all(seating => seating.has(habit)) {
      return :dining(habit)
    }
  }

  for seat, habit in left[0] {
    invariant every earlier in 0..seat {
      not applies(:in_seat(left[0][earlier], earlier), hand, left, guess)
    }

    if guess.seats[seat] is none and left.all(seating => seating[seat] == habit) {
      return :in_seat(habit, seat)
    }
  }

  if left.size == 1 { return :only_one_left }

  plates = suggest_belt(left) else return :all_alike
  :try_belt(plates)
}
