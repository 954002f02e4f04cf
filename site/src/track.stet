// Where things are in the picture of the restaurant. The belt is a loop that runs clockwise, so the
// leftmost plate in front leads the way, and the leftmost diner at the back is served first.
import math { pi }

pub const curtain_left = 100.0
pub const curtain_width = 600.0

const left_end = 110.0
const right_end = 690.0
const front_y = 325.0
const back_y = 205.0
const bend_radius = (front_y - back_y) / 2.0
const straight = right_end - left_end
const bend = pi * bend_radius
const first_slot_x = 134.0
const slot_spacing = 76.0

pub const lap = 2.0 * (straight + bend)

// The loop as the `d` of an SVG path.
pub const outline: Text = "M{right_end} {front_y}H{left_end}a1 1 0 0 1 0 {back_y - front_y}H{right_end}a1 1 0 0 1 0 {front_y - back_y}"

pub data Point { x: F64, y: F64 }

// Where the plate that was loaded in this slot is, once the belt has moved this far.
pub fn position(slot: Int, moved: F64) -> Point {
  along = start_of(slot) + moved
  point_at(if along >= lap { along - lap } else { along })
}

pub fn seat_x(seat: Int, seats: Int) -> F64 {
  curtain_left + curtain_width * (F64(seat) + 0.5) / F64(seats)
}

// How far the belt moves before the plate in this slot is behind the curtain, at `x`.
pub fn distance_to(slot: Int, x: F64) -> F64 { straight + bend + x - left_end - start_of(slot) }

// Distances along the loop are measured from the right end of its front.
fn start_of(slot: Int) -> F64 { right_end - first_slot_x - slot_spacing * F64(slot) }

fn point_at(along: F64) -> Point {
  if along < lap / 2.0 { return point_on_first_half(along) }

  // The second half of the loop is the first, turned about its middle.
  opposite = point_on_first_half(along - lap / 2.0)
  Point { x: left_end + right_end - opposite.x, y: front_y + back_y - opposite.y }
}

fn point_on_first_half(along: F64) -> Point {
  if along < straight { return Point { x: right_end - along, y: front_y } }
  angle = (along - straight) / bend_radius
  Point { x: left_end - bend_radius * angle.sin(), y: front_y - bend_radius * (1.0 - angle.cos()) }
}

test "a plate passes each seat, and ends its lap where it began" {
  slot = each(0..8)
  x = seat_x(each(0..5), 5)
  at_seat = position(slot, distance_to(slot, x))
  expect (at_seat.x - x).abs() < 0.001 and at_seat.y == back_y
  expect (position(slot, lap).x - position(slot, 0.0).x).abs() < 0.001
}
