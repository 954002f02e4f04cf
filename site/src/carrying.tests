import test_tabs { BrowserTab, becomes_true, css, open_blank_tab, open_tab, wait }
import ./screen { open_on_phone, score, scroll_down, seated }

with test_tabs

test "cards can be dragged to seats, and between them" {
  tab = open_tab("/?night=4")
  tab.drag("Owl", "Seat 3, empty")
  tab.drag("Cat", "Seat 2, empty")
  expect seated(tab) == ["?", "Cat", "Owl"]
  tab.drag("Seat 3, Owl", "Seat 2, Cat")
  expect seated(tab) == ["?", "Owl", "Cat"]
}

test "a card that's put back where it was isn't seated" {
  tab = open_tab("/?night=4")
  tab.point_at("Owl", 20.0, 20.0)
  tab.pointer_down()
  tab.point_at("Owl", 60.0, 30.0)
  tab.point_at("Owl", 80.0, 30.0)
  expect tab.count(css(".carried")) == 1
  tab.pointer_up()
  expect seated(tab) == ["?", "?", "?"] and tab.count(css(".carried")) == 0
}

test "a finger's drag seats the card, unless it's interrupted" {
  is_interrupted = each(false, true)
  tab = open_blank_tab()
  tab.add_touch_screen()
  tab.visit("/?night=1")
  tab.finger_down("Cat", 20.0, 20.0)
  wait(1s)
  tab.finger_move("Seat 1, empty", 30.0, 30.0)
  expect tab.count(css(".seat.target")) == 1
  if is_interrupted { tab.cancel_touch() } else { tab.finger_up() }
  expect seated(tab) == [if is_interrupted { "?" } else { "Cat" }]
  expect tab.count(css(".carried")) == 0
}

test "a card that's in the hand when the player goes Back stays with its own puzzle" {
  is_lifted = each(true, false)
  tab = open_tab("/?night=1")
  tab.click("Puzzles")
  tab.click(css(".nights a:nth-child(4)"))
  tab.point_at("Owl", 20.0, 20.0)
  tab.pointer_down()
  if is_lifted { tab.point_at("Owl", 60.0, 30.0) }
  tab.back()
  tab.point_at("Seat 1, empty", 20.0, 30.0)
  tab.point_at("Seat 1, empty", 30.0, 30.0)
  tab.pointer_up()
  expect seated(tab) == ["?"] and tab.count(css(".carried")) == 0
  tab.drag("Fox", "Seat 1, empty")
  expect seated(tab) == ["Fox"]
}

fn scrolled(tab: BrowserTab) -> F64 { -tab.bounding_box(css("body")).y }

test "on a phone, the last card can be carried up to the seats" {
  tab = open_on_phone("/?night=10", 390, 664)
  scroll_down(tab, 400.0)
  expect tab.bounding_box("Seat 3, empty").y < -100.0
  tab.finger_down("Pig", 20.0, 20.0)
  wait(1s)
  tab.finger_move(css("body"), 195.0, scrolled(tab) + 5.0)
  wait(3s)
  expect tab.bounding_box("Seat 3, empty").y >= 0.0
  tab.finger_move("Seat 3, empty", 20.0, 40.0)
  tab.finger_up()
  expect seated(tab) == ["?", "?", "Pig", "?", "?"] and score(tab) == "0 belts"
  dropped_at = scrolled(tab)
  wait(500ms)
  expect scrolled(tab) == dropped_at
}

// Moves the finger or the mouse to this height in the window.
fn move_to(tab: BrowserTab, y: F64, is_touch: Bool) {
  in_page = scrolled(tab) + y
  if is_touch {
    tab.finger_move(css("body"), 195.0, in_page)
  } else {
    tab.point_at(css("body"), 195.0, in_page)
  }
}

// How far the page scrolls in the next fifth of a second.
fn drift(tab: BrowserTab) -> F64 {
  before = scrolled(tab)
  wait(200ms)
  scrolled(tab) - before
}

test "the page scrolls just while a card is held at its top or bottom edge" {
  set_time_limit(120s)
  is_touch = each(true, false)
  (edge, direction) = each((10.0, -1.0), (490.0, 1.0))
  tab = open_on_phone("/?night=10", 390, 500)
  scroll_down(tab, 400.0)
  if is_touch {
    tab.finger_down("Fox", 20.0, 20.0)
    wait(500ms)
  } else {
    tab.point_at("Fox", 20.0, 20.0)
    tab.pointer_down()
  }

  move_to(tab, 250.0, is_touch)
  expect drift(tab) == 0.0
  move_to(tab, edge, is_touch)
  expect drift(tab) * direction > 0.0
  match each("leave the edge", "let go") {
    "leave the edge" => move_to(tab, 250.0, is_touch)
    else => if is_touch { tab.finger_up() } else { tab.pointer_up() }
  }

  expect drift(tab) == 0.0

  // The page had further to go.
  expect 0.0 < scrolled(tab) < tab.bounding_box(css("body")).height - 501.0
}

test "a seat that scrolls under a held card is its target" {
  tab = open_on_phone("/?night=10", 390, 500)
  scroll_down(tab, 300.0)
  tab.point_at("Fox", 20.0, 20.0)
  tab.pointer_down()
  move_to(tab, 10.0, is_touch: false)
  expect tab.count(css(".seat.target")) == 0
  expect becomes_true(2s, () => tab.count(css(".seat.target")) == 1)
  tab.pointer_up()
  expect seated(tab) == ["?", "?", "Fox", "?", "?"]
}

test "a swipe from a card scrolls only as far as the finger goes, and a tap seats the card" {
  tab = open_on_phone("/?night=10", 390, 664)
  tab.finger_down("Cat", 20.0, 20.0)
  move_to(tab, 400.0, is_touch: true)
  wait(1s)
  expect scrolled(tab) > 0.0 and tab.count(css(".carried")) == 0 and drift(tab) == 0.0
  tab.finger_up()
  tab.tap("Owl")
  expect seated(tab) == ["Owl", "?", "?", "?", "?"]
}
