// These read the picture by where things are drawn, as a player does, and not by their order in the
// markup.
import test_tabs { BrowserTab, css, open_tab, wait }
import ./helpers { spell }
import ./puzzle { Puzzle }
import ./screen { answer, give_up, load, send, send_loaded, set_off, start_over }
import ./storing { open_puzzle }

with test_tabs

// A plate or a gap, and where it is in the picture.
data Spot { place: Dish?, x: F64, y: F64 }

// The belt's far side is above this line, and its near side is below it.
const middle_y = 265.0

fn attribute(tab: BrowserTab, selector: Str, name: Str) -> Text {
  tab.attribute(css(selector), name) else panic("no such attribute")
}

fn number(text: Str) -> F64 { text.to_float() else panic("not a number") }

fn translation(tab: BrowserTab, selector: Str) -> (F64, F64) {
  pair = attribute(tab, selector, "transform").replace("translate(", "").replace(")", "")
  (x, some(y)) = pair.cut(' ') else panic("not a translation")
  (number(x), number(y))
}

fn spots(tab: BrowserTab) -> List<Spot> {
  List.filled_by(tab.count(css(".place")), at => {
    selector = ".place:nth-child({at + 1})"
    (x, y) = translation(tab, selector)
    Spot { place: Dish.from_name(attribute(tab, selector, "data-dish")), x, y }
  })
}

fn left_to_right(tab: BrowserTab) -> Text {
  var in_front = spots(tab).filter(spot => spot.y > middle_y)
  in_front.sort_with((one, other) => one.x < other.x)
  spell(in_front.map(spot => spot.place))
}

// The belt now, and after each of these waits.
fn film(tab: BrowserTab, waits: Size, apart: Duration) -> List<List<Spot>> {
  var frames: List<List<Spot>> = [spots(tab)]
  for _ in 0..waits {
    wait(apart)
    frames.push(spots(tab))
  }

  frames
}

// Where a plate's gap is first seen, or none if the plate comes back.
fn first_gap(frames: [List<Spot>], slot: Size) -> Spot? {
  frames.map(frame => frame[slot]).first_where(spot => spot.place is none)
}

fn is_lifted(tab: BrowserTab) -> Bool { tab.count(css(".curtain.lifted")) == 1 }

test "plates stand from left to right as they were loaded, and come back to the same places" {
  tab = open_tab("/?night=4")
  load(tab, "CSPEPCS")
  expect left_to_right(tab) == "CSPEPCS"
  loaded_at = spots(tab).map(spot => (spot.x, spot.y))
  send_loaded(tab)
  expect left_to_right(tab) == "...E.CS"
  expect spots(tab).map(spot => (spot.x, spot.y)) == loaded_at
}

test "the leftmost plate leads the way behind the curtain, from seat 1's end to the other" {
  tab = open_tab("/?night=1")
  set_off(tab, "CSP")
  behind = film(tab, 18, 200ms).filter(frame => {
    frame.all(spot => spot.y < middle_y and 100.0 < spot.x < 700.0)
  })

  expect behind.size >= 4
  expect behind.all(frame => frame[0].x > frame[1].x > frame[2].x)
  for at in 1..behind.size { expect behind[at][0].x > behind[at - 1][0].x }
}

test "each plate's button lies over that plate" {
  tab = open_tab("/?night=4")
  load(tab, "ESP")
  for slot, dish in ["egg roll", "salmon", "shrimp"] {
    button = tab.bounding_box("Take off plate {slot + 1}, {dish}")
    covered = tab.bounding_boxes(css(".place")).map(plate => plate.overlaps(button))
    expect covered == List.filled_by(3, at => at == slot)
  }
}

test "the curtain is down until the puzzle ends, and falls again when it's started over" {
  is_solved = each(true, false)
  tab = open_tab("/?night=1")
  expect not is_lifted(tab)
  send(tab, "C")
  answer(tab, ["Cat"])
  tab.click("Hurry it along")
  expect not is_lifted(tab)
  if is_solved { answer(tab, ["Fox"]) } else { give_up(tab) }
  expect is_lifted(tab)
  tab.reload()
  expect is_lifted(tab)
  start_over(tab)
  expect not is_lifted(tab)
}

test "the curtain hides a passing plate when it's down, and no diner when it's up" {
  tab = open_tab("/?night=10")
  set_off(tab, "C")
  wait(1200ms)
  (curtain, plate) = (tab.bounding_box(css(".curtain")), tab.bounding_box(css(".place")))
  expect curtain.x < plate.x and plate.x + plate.width < curtain.x + curtain.width
  expect curtain.y < plate.y and plate.y + plate.height < curtain.y + curtain.height

  // What comes later in an SVG is painted on top.
  expect tab.count(css(".belt ~ .curtain")) == 1

  // This skips the curtain's rise, which doesn't follow the test's clock.
  tab.set_reduced_motion(true)
  give_up(tab)
  lifted = tab.bounding_box(css(".curtain"))
  expect tab.bounding_boxes(css(".diner")).map(diner => diner.overlaps(lifted)) == [false; 5]
}

test "while the curtain is down, every plate goes at one spot behind it, whoever eats it" {
  tab = open_tab("/?night=4")
  set_off(tab, "SCCEP")
  frames = film(tab, 48, 50ms)

  // The belt moves less than 30 between two frames.
  for slot in [0, 1, 2, 4] {
    expect first_gap(frames, slot) is some(gap) and 580.0 <= gap.x < 610.0 and gap.y < middle_y
  }
}

test "once the curtain is up, each plate goes in front of its eater" {
  set_time_limit(120s)
  tab = open_tab("/?night=4")
  send(tab, "SCCEP")
  give_up(tab)
  [mouse, bear, fox] = [1, 2, 3].map(seat => translation(tab, "#diner-{seat}").0) else never
  expect mouse + 100.0 < bear and bear + 100.0 < fox
  frames = film(tab, 82, 100ms)
  for (slot, diner) in [(0, mouse), (1, bear), (2, bear), (4, fox)] {
    expect first_gap(frames, slot) is some(gap)
      and diner <= gap.x < diner + 30.0
      and gap.y < middle_y
  }

  expect first_gap(frames, 3) is none
  expect left_to_right(tab) == "...E."
}

test "two seatings that leave the same gaps look the same, until the curtain is lifted" {
  set_time_limit(120s)
  puzzle = Puzzle { hand: [:cat, :fox, :owl], seating: [:cat, :owl], par: 2 }
  one = open_puzzle(puzzle, browser: "one")
  other = open_puzzle(Puzzle { ..puzzle, seating: [:fox, :cat] }, browser: "other")
  for tab in [one, other] {
    for card in ["Cat", "Owl"] { tab.press_in(card, "enter") }
    load(tab, "CECS")
  }

  for tab in [one, other] { tab.click("Send the belt") }
  for _ in 0..40 {
    expect spots(one) == spots(other)
    expect one.screen() == other.screen()
    wait(100ms)
  }

  expect left_to_right(one) == "CE.."
  for tab in [one, other] { tab.click("Lift the curtain") }
  expect is_lifted(one) and not is_lifted(other)
}
