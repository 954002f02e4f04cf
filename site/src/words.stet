// Belts and seatings in words.
import ./comparison { Meal }
import ./habits { Dish, Habit }

pub fn describe_row(row: [Dish?]) -> Text {
  row.map(place => Text(place?.label else "gap")).join(", ")
}

pub fn describe_return(returned: [Dish?]) -> Text {
  match returned.count(place => place is none) {
    0 => "Every plate came back."
    1 => "1 plate was eaten."
    eaten => "{eaten} plates were eaten."
  }
}

pub fn describe_suspects(count: Int) -> Text {
  if count == 1 { "Only 1 seating is left" } else { "{count.with_commas()} seatings are left" }
}

pub fn describe_meal(dish: Dish, meal: Meal) -> Text {
  match meal.fate {
    :taken_by(diner) if meal.is_marked => "{diner.title} takes the {dish.label}, but it came back"
    :taken_by(diner) => "{diner.title} takes the {dish.label}"
    :untaken if meal.is_marked => "Nobody takes the {dish.label}, but it was eaten"
    :untaken => "Nobody takes the {dish.label}"
    :taken_later => "A later seat took the {dish.label}"
  }
}

pub fn describe_seating(seating: [Habit]) -> Text { seating.map(habit => habit.title).join(", ") }
