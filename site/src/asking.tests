// Fox is hidden on night 1, and Cat and Owl on night 2.
import test_tabs { css, open_tab, wait }
import ./puzzle { Puzzle }
import ./screen {
  answer, drawn, ending_of, give_up, hint_shown, load, score, seat, seated, send, send_loaded,
  set_off, start_over, take_hint,
}
import ./storing { open_puzzle }

with test_tabs

test "each new hint costs one, and one that's repeated or approves the seating is free" {
  tab = open_tab("/?night=2")
  send(tab, "SCCC")
  seat(tab, "Fox", 1)
  tab.click("Cross out Owl")
  expect tab.texts(css(".fit")) == ["No clash so far"]
  for is_repeat in [false, true] {
    expect take_hint(tab) == "Fox can't be in seat 1." and score(tab) == "2 belts"
    expect tab.is_visible("That hint is already in your notebook, so it's free.") == is_repeat
  }

  expect seated(tab) == ["Fox", "?"] and tab.texts(css(".crossed-out strong")) == ["Owl"]
  tab.click("Empty seat 1")
  expect take_hint(tab) == "Owl is dining tonight." and score(tab) == "3 belts"
  tab.click("Cross out Owl")
  expect take_hint(tab) == "Seat 1 must be Cat." and score(tab) == "4 belts"
  seat(tab, "Cat", 1)
  seat(tab, "Owl", 2)
  expect take_hint(tab) == "Your seating is the only one left." and score(tab) == "4 belts"
  tab.click("Lift the curtain")
  expect ending_of(tab) == ("Solved in 4 belts! Par is 2. You took 3 hints.", 2)
}

test "a hint names a seat, and leaves it for the player to fill" {
  tab = open_tab("/?night=4")
  send(tab, "ESPCESPC")
  seat(tab, "Mouse", 1)
  seat(tab, "Fox", 3)
  expect take_hint(tab) == "Seat 2 must be Bear."
  expect seated(tab) == ["Mouse", "?", "Fox"]
}

test "a suggested belt stays the same until it's sent, and is loaded only when that's asked for" {
  set_time_limit(120s)
  tab = open_tab("/?night=1")
  load(tab, "P")
  expect take_hint(tab) == "Try this belt." and score(tab) == "1 belt"
  suggested = drawn(tab, ".current-hint .suggested")
  expect drawn(tab, ".belt") == "P"
  seat(tab, "Cat", 1)
  expect take_hint(tab) == "Try this belt." and score(tab) == "1 belt"
  expect drawn(tab, ".current-hint .suggested") == suggested

  tab.click("Load it")
  expect drawn(tab, ".belt") == suggested
  tab.click("Send the belt")
  wait(3s)
  expect tab.is_disabled("Hint (+1 belt)") and hint_shown(tab) == ""
  wait(1s)
  expect tab.is_enabled("Hint (+1 belt)")
  expect tab.texts(css(".entry h3, .suspects")) == ["Belt 1", "Only 1 seating is left"]
  answer(tab, ["Fox"])
  expect ending_of(tab) == ("Solved in 2 belts! Par is 1. You took 1 hint.", 2)
}

test "hints finish a night that three belts have left open" {
  tab = open_tab("/?night=8")
  for belt in ["ESPCESPC", "EESSPPCC", "CPSECPSE"] { send(tab, belt) }
  expect tab.texts(css("#belt-3 .suspects")) == ["2 seatings are left"]
  seat(tab, "Dog", 1)
  expect tab.texts(css(".fit")) == List.filled(3, Text("No clash so far"))
  tab.click("Cross out Pig")
  expect take_hint(tab) == "Seat 3 must be Cat."
  seat(tab, "Cat", 3)
  seat(tab, "Panda", 4)
  expect take_hint(tab) == "Try this belt."
  tab.click("Load it")
  send_loaded(tab)
  expect tab.texts(css("#belt-4 h3, #belt-4 .suspects")) == ["Belt 4", "Only 1 seating is left"]
  seat(tab, "Fox", 2)
  tab.click("Lift the curtain")
  expect ending_of(tab) == ("Solved in 6 belts! Par is 4. You took 2 hints.", 2)
}

test "the same cards get the same first belt, whoever is behind the curtain" {
  night = open_tab("/?night=2")
  twin = open_puzzle(
    Puzzle { hand: [:cat, :fox, :owl], seating: [:owl, :fox], par: 2 },
    browser: "other",
  )
  expect take_hint(night) == "Try this belt." and take_hint(twin) == "Try this belt."
  suggested = drawn(night, ".current-hint .suggested")
  expect suggested != "" and drawn(twin, ".current-hint .suggested") == suggested
}

test "starting over erases the hints, and they cost one again" {
  tab = open_tab("/?night=1")
  send(tab, "ECS")
  answer(tab, ["Fox"])
  expect ending_of(tab) == ("Solved in 1 belt! Par is 1.", 3)
  start_over(tab)
  _ = take_hint(tab)
  answer(tab, ["Fox"])
  expect ending_of(tab) == ("Solved on a replay in 1 belt. Par is 1. You took 1 hint.", 3)
  start_over(tab)
  expect tab.count(css(".hint")) == 0 and score(tab) == "0 belts"
  expect take_hint(tab) == "Try this belt." and score(tab) == "1 belt"
  give_up(tab)
  expect ending_of(tab) == ("You gave up after 1 belt. Par is 1. You took 1 hint.", 3)
}

test "the hint by the button doesn't follow the cards, outlast its seating or change puzzles" {
  tab = open_tab("/?night=2")
  send(tab, "SCCC")
  _ = take_hint(tab)
  seat(tab, "Cat", 1)
  expect hint_shown(tab) == "Seat 1 must be Cat."
  seat(tab, "Owl", 2)
  expect take_hint(tab) == "Your seating is the only one left."
  tab.press_in("Fox", "enter")
  expect hint_shown(tab) == ""
  expect take_hint(tab) == "Fox can't be in seat 2."
  tab.click("Puzzles")
  tab.click(css(".nights a:nth-child(1)"))
  expect tab.is_visible("Night 1: A Lone Regular") and hint_shown(tab) == ""
}

test "on a small phone, the hint and its button are on the screen together" {
  tab = open_tab("/?night=4")
  tab.resize(320, 600)
  _ = take_hint(tab)
  wait(1s)
  for part in [".hand header", ".current-hint"] {
    box = tab.bounding_box(css(part))
    expect 0.0 <= box.y and box.y + box.height <= 600.5
  }

  expect not tab.overflows_horizontally(css("html"))
}

test "the hint by the button outlasts a repeated belt, and makes way for a new one" {
  set_time_limit(120s)
  tab = open_tab("/?night=2")
  set_off(tab, "SCCC")
  wait(4s)
  expect take_hint(tab) == "Seat 1 must be Cat."
  set_off(tab, "SCCC")
  for pause in [0s, 2s, 2s] {
    wait(pause)
    expect hint_shown(tab) == "Seat 1 must be Cat."
  }

  set_off(tab, "E")
  expect hint_shown(tab) == ""
  wait(500ms)
  tab.click("Call it back")
  expect hint_shown(tab) == "Seat 1 must be Cat." and score(tab) == "2 belts"
}
