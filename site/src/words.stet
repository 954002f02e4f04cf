// Belts and seatings in words.
import ./habits { Dish }

pub fn describe_row(row: [Dish?]) -> Text {
  row.map(place => Text(place?.label else "gap")).join(", ")
}

pub fn describe_plates(plates: [Dish]) -> Text { describe_row(plates.map(dish => some(dish))) }

pub fn describe_return(returned: [Dish?]) -> Text {
  match returned.count(place => place is none) {
    0 => "Every plate came back."
    1 => "1 plate was eaten."
    eaten => "{eaten} plates were eaten."
  }
}
