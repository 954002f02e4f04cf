// The dishes, and the habits by which diners choose among them.
import json { Json }

pub table Dish | label: Str {
  egg          | "egg roll"
  salmon       | "salmon"
  shrimp       | "shrimp"
  cucumber     | "cucumber"
}

// Each habit belongs to one animal. Its `rule` is the wording on its card.
pub table Habit | title: Str | rule: Str {
  cat           | "Cat"      | "Takes every salmon."
  fox           | "Fox"      | "Takes whatever follows an egg roll."
  bear          | "Bear"     | "Takes two plates, rests for four, and repeats."
  owl           | "Owl"      | "Takes every third plate."
  frog          | "Frog"     | "Takes the first two cucumbers."
  panda         | "Panda"    | "Takes any plate that matches the one before."
  mouse         | "Mouse"    | "Takes the first salmon or shrimp, then is full."
  rabbit        | "Rabbit"   | "Takes every egg roll except the first."
  dog           | "Dog"      | "Skips the first plate, then takes all that match it."
  penguin       | "Penguin"  | "Waits to see a cucumber, then takes every shrimp."
  monkey        | "Monkey"   | "Takes any plate that arrives right behind a gap."
  pig           | "Pig"      | "Takes the two plates after the first shrimp."
}

pub Dish is Json
pub Habit is Json

// What each card says, given the plates and gaps of this belt that have already reached the diner.
// `Habit.wants` is proved against this, in belt.stet, so the two must share no code.
pub spec fn card_takes(habit: Habit, earlier: [Dish?], dish: Dish) -> Bool {
  seen = earlier.filter(place => place is not none)
  match habit {
    :cat => dish == :salmon
    :fox => seen.size > 0 and seen[seen.size - 1] == Dish.egg
    :bear => seen.size % 6 is 0 | 1
    :owl => (seen.size + 1) % 3 == 0
    :frog => dish == :cucumber and seen.count(place => place == Dish.cucumber) < 2
    :panda => seen.size > 0 and seen[seen.size - 1] == dish
    :mouse =>
      (dish is :salmon | :shrimp) and not seen.has(Dish.salmon) and not seen.has(Dish.shrimp)
    :rabbit => dish == :egg and seen.has(Dish.egg)
    :dog => seen.size > 0 and seen[0] == dish
    :penguin => dish == :shrimp and seen.has(Dish.cucumber)
    :monkey => earlier.size > 0 and earlier[earlier.size - 1] is none
    :pig => seen.find(Dish.shrimp) is some(at) and seen.size <= at + 2
  }
}

// All that a diner remembers of the belt that's going by. `Appetite {}` is a fresh one.
pub data Appetite {
  plates_seen: Int = 0,
  plates_eaten: Int = 0,
  first: Dish? = none,
  previous: Dish? = none,
  has_seen_egg: Bool = false,
  has_seen_shrimp: Bool = false,
  has_seen_cucumber: Bool = false,
  is_after_gap: Bool = false,
}

pub fn Habit.wants(self, dish: Dish, appetite: Appetite) -> Bool {
  match self {
    :cat => dish == :salmon
    :fox => appetite.previous == Dish.egg
    :bear => appetite.plates_seen % 6 < 2
    :owl => appetite.plates_seen % 3 == 2
    :frog => dish == :cucumber and appetite.plates_eaten < 2
    :panda => appetite.previous == dish
    :mouse => (dish == :salmon or dish == :shrimp) and appetite.plates_eaten == 0
    :rabbit => dish == :egg and appetite.has_seen_egg
    :dog => appetite.first == dish
    :penguin => dish == :shrimp and appetite.has_seen_cucumber
    :monkey => appetite.is_after_gap
    :pig => appetite.has_seen_shrimp and appetite.plates_eaten < 2
  }
}

// A diner remembers each plate that reaches them, even one that they eat.
pub fn Appetite.see_plate(edit self, dish: Dish, is_eaten: Bool) {
  @plates_seen += 1
  if is_eaten { @plates_eaten += 1 }
  if @first is none { @first = dish }
  @previous = dish
  if dish == :egg { @has_seen_egg = true }
  if dish == :shrimp { @has_seen_shrimp = true }
  if dish == :cucumber { @has_seen_cucumber = true }
  @is_after_gap = false
}

// A gap isn't a plate, so it's never counted, and it doesn't part a plate from the one before.
pub fn Appetite.see_gap(edit self) { @is_after_gap = true }
