// The player's working answer: cards in some of the seats, and cards that they've crossed out.
import json { Json }
import ./habits { Habit }

// `cursor` is the seat that the next card goes to.
pub type Guess {
  pub readonly seats: List<Habit?>,
  pub readonly cursor: Size = 0,
  pub readonly crossed_out: List<Habit> = [],
}
  claim @cursor < @seats.size
  // No card is in two seats.
  // allow(slow-guard): A puzzle has at most five seats.
  claim every later in 0..@seats.size {
    every earlier in 0..later { @seats[earlier] is none or @seats[earlier] != @seats[later] }
  }
  // No move adds or removes a seat, or leaves a card both seated and crossed out.
  claim every method {
    @seats.size == old @seats.size and every habit: Habit {
      not @is_seated_and_crossed_out(habit) or (old self).is_seated_and_crossed_out(habit)
    }
  }

spec fn Guess.is_seated_and_crossed_out(self, habit: Habit) -> Bool {
  @seats.has(habit) and @crossed_out.has(habit)
}

spec fn keeps_other_crosses(habit: Habit, before: [Habit], after: [Habit]) -> Bool {
  every other: Habit { other == habit or after.has(other) == before.has(other) }
}

pub Guess is Json

pub fn Guess.new(seats: Size) -> Guess {
  require seats >= 1
  claim result.seats.size == seats and result.crossed_out.is_empty()
  claim every card in result.seats { card is none }

  Guess { seats: List.filled(seats, none) }
}

// The cards that are seated, upstream first.
pub fn Guess.seating(self) -> List<Habit> {
  claim result.map(habit => some(habit)) == @seats.filter(card => card is not none)

  @seats.filter_map(card => card)
}

pub fn Guess.is_complete(self) -> Bool {
  claim result == (@seating().size == @seats.size)

  not @seats.has(none)
}

pub fn Guess.point_at(edit self, seat: Size) {
  require seat < @seats.size
  claim @cursor == seat and @seats == old @seats and @crossed_out == old @crossed_out

  @cursor = seat
}

// Puts a card in a seat. If it comes from another seat, the two seats trade cards.
pub fn Guess.place(edit self, habit: Habit, seat: Size) {
  require seat < @seats.size
  claim @seats.size == old @seats.size and @seats[seat] == habit
  claim every other, card in old @seats {
    other == seat or @seats[other] == if card == habit { (old @seats)[seat] } else { card }
  }

  claim keeps_other_crosses(habit, old @crossed_out, @crossed_out)

  if @seats.find(habit) is some(from) { @seats.swap(from, seat) } else { @seats[seat] = habit }
  @crossed_out.retain(other => other != habit)
  @cursor = if @seats[seat..].find(none) is some(ahead) {
    seat + ahead
  } else {
    @seats.find(none) else seat
  }
}

// A click on a card sends it to the cursor, or takes it back if it's there already.
pub fn Guess.pick(edit self, habit: Habit) {
  claim keeps_other_crosses(habit, old @crossed_out, @crossed_out)

  if @seats[@cursor] == habit { @unseat(habit) } else { @place(habit, @cursor) }
}

pub fn Guess.unseat(edit self, habit: Habit) {
  claim @crossed_out == old @crossed_out
  claim every at, card in old @seats {
    @seats[at] == if card == habit { none } else { card }
  }

  seat = @seats.find(habit) else return
  @seats[seat] = none
  @cursor = seat
}

pub fn Guess.toggle_crossed_out(edit self, habit: Habit) {
  claim @crossed_out.has(habit) != (old @crossed_out).has(habit)
  claim keeps_other_crosses(habit, old @crossed_out, @crossed_out)
  claim every at, card in old @seats { card == habit or @seats[at] == card }

  if @crossed_out.has(habit) {
    @crossed_out.retain(other => other != habit)
  } else {
    @unseat(habit)
    @crossed_out.push(habit)
  }
}
