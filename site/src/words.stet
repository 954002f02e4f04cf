// Belts, seatings and hints in words.
import ./comparison { Meal }
import ./habits { Dish, Habit }
import ./hint { Hint }

pub fn describe_row(row: [Dish?]) -> Text {
  row.map(place => Text(place?.label else "gap")).join(", ")
}

pub fn describe_return(returned: [Dish?]) -> Text {
  match returned.count(place => place is none) {
    0 => "Every plate came back."
    1 => "1 plate was eaten."
    eaten => "{eaten} plates were eaten."
  }
}

pub fn describe_suspects(count: Int) -> Text {
  if count == 1 { "Only 1 seating is left" } else { "{count.with_commas()} seatings are left" }
}

pub fn describe_meal(dish: Dish, meal: Meal) -> Text {
  match meal.fate {
    :taken_by(diner) if meal.is_marked => "{diner.title} takes the {dish.label}, but it came back"
    :taken_by(diner) => "{diner.title} takes the {dish.label}"
    :untaken if meal.is_marked => "Nobody takes the {dish.label}, but it was eaten"
    :untaken => "Nobody takes the {dish.label}"
    :taken_later => "A later seat took the {dish.label}"
  }
}

pub fn describe_seating(seating: [Habit]) -> Text { seating.map(habit => habit.title).join(", ") }

pub fn describe_hint(hint: Hint) -> Text {
  match hint {
    :not_in_seat(habit, seat) => "{habit.title} can't be in seat {seat + 1}."
    :dining(habit) => "{habit.title} is dining tonight."
    :in_seat(habit, seat) => "Seat {seat + 1} must be {habit.title}."
    :try_belt(_) => "Try this belt."
    :only_one_left => "Your seating is the only one left."
    :all_alike => "No belt tells apart the seatings that are left, so any of them wins."
  }
}
