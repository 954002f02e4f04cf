// Why the searches that `count_suspects` and `list_suspects` cut short find the same as a full one.
part of suspects

spec fn count_led_by(first: Habit, cards: [Habit], seats: Int, clues: [Clue]) -> Int {
  seatings(cards.filter(other => other != first), seats - 1)
    .count(rest => explains([first] + rest, clues))
}

proof fn count_by_first_seat(cards: [Habit], seats: Int, clues: [Clue], tried: Int) {
  require 0 <= tried <= cards.size

  spec so_far = cards[..tried].flat_map(first => {
    seatings(cards.filter(other => other != first), seats - 1).map(rest => [first] + rest)
  })

  claim so_far.count(seating => explains(seating, clues))
    == cards[..tried].sum(first => count_led_by(first, cards, seats, clues))

  if tried > 0 { count_by_first_seat(cards, seats, clues, tried - 1) }
}

proof fn count_downstream(first: Habit, cards: [Habit], seats: Int, clues: [Clue], next: [Clue]) {
  require are_downstream_of(first, clues, next)

  spec rests = seatings(cards.filter(other => other != first), seats - 1)
  claim count_led_by(first, cards, seats, clues) == rests.count(rest => explains(rest, next))

  prove every rest in rests { explains([first] + rest, clues) == explains(rest, next) }
}

proof fn count_of_overeater(first: Habit, cards: [Habit], seats: Int, clues: [Clue]) {
  spec is_ruled_out = any clue in clues { overeats(first, clue) }
  claim if is_ruled_out { count_led_by(first, cards, seats, clues) == 0 }

  count_range(
    seatings(cards.filter(other => other != first), seats - 1),
    rest => explains([first] + rest, clues),
  )
}

spec fn led_by(first: Habit, cards: [Habit], seats: Int, clues: [Clue]) -> List<List<Habit>> {
  seatings(cards.filter(other => other != first), seats - 1)
    .map(rest => [first] + rest)
    .filter(seating => explains(seating, clues))
}

proof fn list_by_first_seat(cards: [Habit], seats: Int, clues: [Clue], tried: Int) {
  require 0 <= tried <= cards.size

  spec so_far = cards[..tried].flat_map(first => {
    seatings(cards.filter(other => other != first), seats - 1).map(rest => [first] + rest)
  })

  claim so_far.filter(seating => explains(seating, clues))
    == cards[..tried].flat_map(first => led_by(first, cards, seats, clues))

  if tried > 0 { list_by_first_seat(cards, seats, clues, tried - 1) }
}

proof fn filter_downstream(first: Habit, rests: [List<Habit>], clues: [Clue], next: [Clue]) {
  require every rest in rests { explains([first] + rest, clues) == explains(rest, next) }
  claim rests.map(rest => [first] + rest).filter(seating => explains(seating, clues))
    == rests.filter(rest => explains(rest, next)).map(rest => [first] + rest)

  if rests.size > 0 {
    filter_downstream(first, rests[..rests.size - 1], clues, next)
  }
}

proof fn list_downstream(first: Habit, cards: [Habit], seats: Int, clues: [Clue], next: [Clue]) {
  require are_downstream_of(first, clues, next)

  spec rests = seatings(cards.filter(other => other != first), seats - 1)
  claim led_by(first, cards, seats, clues)
    == rests.filter(rest => explains(rest, next)).map(rest => [first] + rest)

  filter_downstream(first, rests, clues, next)
}

proof fn list_of_overeater(first: Habit, cards: [Habit], seats: Int, clues: [Clue]) {
  spec is_ruled_out = any clue in clues { overeats(first, clue) }
  claim if is_ruled_out { led_by(first, cards, seats, clues).size == 0 }

  count_of_overeater(first, cards, seats, clues)
}

// `through` takes the diners off the front of a seating, and `past` takes them off the back.
proof fn through_last(seating: [Habit], row: [Dish?]) {
  require seating.size > 0

  spec last = seating.size - 1
  claim through(seating, row) == left_by(seating[last], through(seating[..last], row))

  if seating.size > 1 { through_last(seating[1..], left_by(seating[0], row)) }
}

proof fn through_is_past(seating: [Habit], plates: [Dish]) {
  claim through(seating, plates.map(dish => some(dish))) == past(seating, plates)

  if seating.size > 0 {
    through_last(seating, plates.map(dish => some(dish)))
    through_is_past(seating[..seating.size - 1], plates)
  }
}

spec fn are_clues_of(belts: [List<Dish>], rows: [Row], clues: [Clue]) -> Bool {
  clues.size == belts.size == rows.size and every at, plates in belts {
    clues[at].arriving == plates.map(dish => some(dish)) and clues[at].returned == rows[at]
  }
}

proof fn explains_if_it_fits(seating: [Habit], belts: [List<Dish>], rows: [Row], clues: [Clue]) {
  require are_clues_of(belts, rows, clues)
  claim explains(seating, clues) == fits_all(seating, belts, rows)

  prove every at, plates in belts {
    through(seating, clues[at].arriving) == past(seating, plates)
  } by {
    through_is_past(seating, plates)
  }
}

pub proof fn count_of_belts(
  cards: [Habit],
  seats: Int,
  belts: [List<Dish>],
  rows: [Row],
  clues: [Clue],
) {
  require are_clues_of(belts, rows, clues)

  spec all = seatings(cards, seats)
  claim all.count(seating => explains(seating, clues)) == count_fitting(cards, seats, belts, rows)

  prove every seating in all { explains(seating, clues) == fits_all(seating, belts, rows) } by {
    explains_if_it_fits(seating, belts, rows, clues)
  }
}

pub proof fn list_of_belts(
  cards: [Habit],
  seats: Int,
  belts: [List<Dish>],
  rows: [Row],
  clues: [Clue],
) {
  require are_clues_of(belts, rows, clues)

  spec all = seatings(cards, seats)
  claim all.filter(seating => explains(seating, clues))
    == all.filter(seating => fits_all(seating, belts, rows))

  prove every seating in all { explains(seating, clues) == fits_all(seating, belts, rows) } by {
    explains_if_it_fits(seating, belts, rows, clues)
  }
}

pub proof fn none_is_left_out(cards: [Habit], seating: [Habit]) {
  require is_drawn_from(cards, seating)
  claim seatings(cards, seating.size).has(seating)

  if seating.first() is some(first) {
    none_is_left_out(cards.filter(other => other != first), seating[1..])
  }
}

pub proof fn only_one_fits(
  cards: [Habit],
  real: [Habit],
  other: [Habit],
  belts: [List<Dish>],
  rows: [Row],
) {
  require is_drawn_from(cards, real) and is_drawn_from(cards, other)
  require other.size == real.size and other != real
  require fits_all(real, belts, rows) and count_fitting(cards, real.size, belts, rows) == 1
  claim any plates in belts { past(other, plates) != past(real, plates) }

  none_is_left_out(cards, real)
  none_is_left_out(cards, other)
}
