// Two tabs that hear each other's saves. Fox is hidden on night 1, and Cat and Owl on night 2.
import test_tabs { css, open_tab, wait }
import ./screen {
  answer, drawn, ending_of, give_up, load, refusal, replay_note, score, send, set_off,
  stars_in_menu, start_over, take_hint, written_hints,
}

with test_tabs

test "a hint that one tab has paid for is free in another, even after a reload" {
  (one, other) = (open_tab("/?night=2"), open_tab("/?night=2"))
  send(one, "SCCC")
  expect take_hint(one) == "Seat 1 must be Cat."
  if each(false, true) { other.reload() }
  expect written_hints(other) == ["Seat 1 must be Cat."] and score(other) == "2 belts"
  expect take_hint(other) == "Seat 1 must be Cat."
  expect score(one) == "2 belts" and score(other) == "2 belts"

  give_up(other)
  start_over(other)
  expect one.count(css(".hint")) == 0 and score(one) == "0 belts"
}

test "two tabs cook for the same diners at once" {
  (one, other) = (open_tab("/?night=1"), open_tab("/?night=1"))
  set_off(one, "ES")
  set_off(other, "SE")
  wait(4s)
  expect (drawn(one, ".belt"), drawn(other, ".belt")) == ("E.", "SE")
  load(one, "CC")
  answer(other, ["Fox"])
  expect one.texts(css(".ending h2")) == ["Solved in 2 belts!"]
}

test "a belt that another tab has written in the meantime comes home, and counts once" {
  (one, other) = (open_tab("/?night=2"), open_tab("/?night=2"))
  set_off(one, "SCCC")
  wait(300ms)
  send(other, "SCCC")
  wait(4s)
  expect drawn(one, ".belt") == ".CC." and one.texts(css(".entry h3")) == ["Belt 1"]
  expect one.count(css(".toast")) == 0
  expect score(one) == "1 belt" and score(other) == "1 belt"
}

test "calling back leaves another tab's belt alone, even if it has the same plates" {
  (one, other) = (open_tab("/?night=2"), open_tab("/?night=2"))
  letters = each("E", "SCCC")
  set_off(one, "SCCC")
  send(other, letters)
  one.click("Call it back")
  wait(4s)
  expect drawn(one, ".belt") == "SCCC" and drawn(one, "#belt-1 .sent") == letters
  expect score(one) == "1 belt" and score(other) == "1 belt"
}

test "a belt stops, and isn't counted, when another tab ends its game" {
  (one, other) = (open_tab("/?night=2"), open_tab("/?night=2"))
  set_off(one, "SCCC")
  answer(other, ["Cat", "Owl"])
  expect one.is_visible(refusal) and drawn(one, ".belt") == ""
  wait(4s)
  expect one.texts(css(".ending h2")) == ["Solved in 0 belts!"]
  expect drawn(one, ".belt") == "" and one.count(css(".unload")) == 0
}

test "plates that were never sent are cleared away when another tab ends the puzzle" {
  (one, other) = (open_tab("/?night=1"), open_tab("/?night=1"))
  send(one, "ES")
  load(one, "CC")
  expect one.count(css(".unload")) == 2
  answer(other, ["Fox"])
  expect one.count(css(".unload")) == 0
  one.click("Watch belt 1")
  wait(9s)
  expect drawn(one, ".belt") == "E."
}

test "a belt that's being watched stops when another tab starts the puzzle over" {
  (one, other) = (open_tab("/?night=1"), open_tab("/?night=1"))
  send(one, "ES")
  give_up(one)
  start_over(other)
  expect one.is_enabled("Add salmon")
}

test "a yes to erasing one game doesn't erase the next, which another tab has begun" {
  (one, other) = (open_tab("/?night=2"), open_tab("/?night=2"))
  give_up(one)
  one.click("Start over")
  start_over(other)
  answer(other, ["Cat", "Owl"])
  one.click("Replay")
  expect stars_in_menu(other)[1] == 1
  expect other.texts(css(".ending h2")) == ["Solved on a replay in 0 belts."]
}

test "a walk-in party's replay is a replay in a second tab too" {
  one = open_tab("/?party=three&deal=1")
  give_up(one)
  start_over(one)
  other = open_tab(one.address())
  expect other.is_visible(replay_note)
  answer(other, ["Panda", "Monkey", "Owl"])
  for tab in [one, other] {
    expect ending_of(tab) == ("Solved on a replay in 0 belts. Par is 3.", 1)
  }
}
