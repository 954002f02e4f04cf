import random
import ./belt { serve }
import ./puzzle { random_belt }

test "right cards are never marked, whichever seats are empty" (seed: Int) {
  var rng = random.new(seed)
  real = rng.sample(Habit.all, rng.between(1, 5))
  seats = real.map(habit => if rng.below(3) == 0 { none } else { some(habit) })
  plates = random_belt(edit rng)
  round = Round { plates, returned: serve(real, plates) }
  for at in 0..plates.size { expect not meal_at(round, seats, at).is_marked }
  expect compare(round, seats) != :differs
}
