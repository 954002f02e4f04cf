// Hints across tabs. Fox is hidden on night 1, and Cat and Owl on night 2.
import test_tabs { BrowserTab, css, open_tab }
import ./screen { give_up, hint_shown, refusal, score, seat, send, start_over, take_hint }
import ./storing { copy_save, edit_save }

with test_tabs

fn written_hints(tab: BrowserTab) -> List<Text> { tab.texts(css(".notebook .hint p")) }

test "a hint that one tab has paid for is free in another, even after a reload" {
  (one, other) = (open_tab("/?night=2"), open_tab("/?night=2"))
  send(one, "SCCC")
  expect take_hint(one) == "Seat 1 must be Cat."
  if each(false, true) { other.reload() }
  expect written_hints(other) == ["Seat 1 must be Cat."] and score(other) == "2 belts"
  expect take_hint(other) == "Seat 1 must be Cat."
  expect score(one) == "2 belts" and score(other) == "2 belts"

  give_up(other)
  start_over(other)
  expect one.count(css(".hint")) == 0 and score(one) == "0 belts"
}

test "a tab that missed a hint's save isn't charged for it again, or shown another" {
  (one, other) = (open_tab("/?night=2"), open_tab("/?night=2", browser: "frozen"))
  send(one, "SCCC")
  copy_save(one, other)
  if each(false, true) { seat(other, "Fox", 1) }
  _ = take_hint(one)
  copy_save(one, other, is_heard: false)
  expect score(other) == "1 belt"

  expect take_hint(other) == "" and other.is_visible(refusal)
  expect written_hints(other) == ["Seat 1 must be Cat."] and score(other) == "2 belts"
}

test "a hint is about the cards that the player sees" {
  tab = open_tab("/?night=1")
  send(tab, "ECS")
  seat(tab, "Cat", 1)
  edit_save(tab, `"seats":["cat"]`, `"seats":["fox"]`, is_heard: false)
  expect take_hint(tab) == "Cat can't be in seat 1."
}

test "a seating isn't approved by the button once a tab finds that another has changed it" {
  tab = open_tab("/?night=1")
  send(tab, "ECS")
  seat(tab, "Fox", 1)
  edit_save(tab, `"seats":["fox"]`, `"seats":["cat"]`, is_heard: false)
  _ = take_hint(tab)
  expect tab.is_visible("Seat 1, Cat") and hint_shown(tab) == ""
}

test "a hint is paid for when nothing can be saved" {
  tab = open_tab("/?night=1")
  tab.set_storage_full(true)
  for _ in 0..2 {
    expect take_hint(tab) == "Try this belt." and score(tab) == "1 belt"
  }
}
