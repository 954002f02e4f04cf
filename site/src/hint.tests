const hand: List<Habit> = [:cat, :fox, :bear, :owl, :frog]

fn guess_of(seats: [Habit?], crosses: [Habit] = []) -> Guess {
  var guess = Guess(seats.size)
  for seat, card in seats {
    if card is some(habit) { guess.place(habit, seat) }
  }

  for habit in crosses { guess.toggle_crossed_out(habit) }

  guess
}

test "the first kind that applies is given, for the lowest seat or the earliest card" {
  left: List<List<Habit>> = [[:fox, :owl, :cat], [:bear, :owl, :cat]]
  misplaced = guess_of([some(Habit.fox), some(Habit.frog), some(Habit.owl)], crosses: [:cat])
  expect choose_hint(hand, left, misplaced) == :not_in_seat(:frog, 1)

  // The owl was crossed out first, but the cat comes before it in the hand.
  crossed = guess_of([none, none, none], crosses: [:fox, :owl, :cat])
  expect choose_hint(hand, left, crossed) == :dining(:cat)

  // A cross on the fox doesn't settle seat 1.
  expect choose_hint(hand, left, guess_of([none, none, none], crosses: [:fox])) == :in_seat(:owl, 1)
  expect choose_hint(hand, left, guess_of([none, some(Habit.owl), none])) == :in_seat(:cat, 2)

  full = guess_of([some(Habit.fox), some(Habit.owl), some(Habit.cat)])
  expect choose_hint(hand, left, full) is :try_belt(_)
  expect choose_hint(hand, left[..1], full) == :only_one_left
}

test "a card that's sure to be dining needn't be sure of its seat" {
  left: List<List<Habit>> = [[:cat, :fox], [:fox, :cat]]
  expect choose_hint(hand, left, guess_of([none, none], crosses: [:fox])) == :dining(:fox)
}

test "a seating isn't called the only one left when another behaves just like it" {
  left: List<List<Habit>> = [[:cat, :frog], [:frog, :cat]]
  expect choose_hint(hand, left, guess_of([some(Habit.cat), some(Habit.frog)])) == :all_alike
}
