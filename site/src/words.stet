// Belts and seatings in words.
import ./habits { Dish, Habit }

pub fn describe_row(row: [Dish?]) -> Text {
  row.map(place => Text(place?.label else "gap")).join(", ")
}

pub fn describe_return(returned: [Dish?]) -> Text {
  match returned.count(place => place is none) {
    0 => "Every plate came back."
    1 => "1 plate was eaten."
    eaten => "{eaten} plates were eaten."
  }
}

pub fn describe_suspects(count: Int) -> Text {
  if count == 1 { "Only 1 seating is left" } else { "{count.with_commas()} seatings are left" }
}

// `differs` says that the real diners did otherwise.
pub fn describe_meal(dish: Dish, diner: Habit?, differs: Bool) -> Text {
  meal = "{diner?.title else "Nobody"} takes the {dish.label}"
  if not differs { return meal }
  if diner is none { "{meal}, but it was eaten" } else { "{meal}, but it came back" }
}

pub fn describe_seating(seating: [Habit]) -> Text { seating.map(habit => habit.title).join(", ") }
