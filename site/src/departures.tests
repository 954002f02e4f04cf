// A belt between being sent and being written down. Cat and Owl are hidden on night 2.
import test_tabs { css, open_tab, wait }
import ./screen { drawn, hint_shown, score, send, set_off, take_hint }

with test_tabs

test "a belt is written down after a second and a half, even in a hidden tab" {
  (one, other) = (open_tab("/?night=2"), open_tab("/?night=2"))
  untouched = other.screen()
  set_off(one, "SCCC")
  if each(false, true) { one.hide() }
  wait(1450ms)
  expect score(one) == "0 belts" and drawn(one, ".belt") == "SCCC"
  expect one.texts(css(".entry h3, .on-its-way")) == ["Belt 1", "On its way round…"]
  expect drawn(one, "#belt-1 .sent") == "SCCC"
  expect other.screen() == untouched
  wait(100ms)
  expect score(one) == "1 belt" and drawn(other, "#belt-1 .back") == ".CC."
}

test "a belt counts, once, in its own puzzle, however it's left behind" {
  tab = open_tab("/?night=2")
  send(tab, "E")
  set_off(tab, "SCCC")
  match each("reload", "close", "another puzzle", "load again", "keep cooking") {
    "reload" => tab.reload()
    "close" => tab.close()
    "another puzzle" => {
      tab.click("Puzzles")
      tab.click(css(".nights a:nth-child(1)"))
      expect drawn(tab, ".belt") == ""
      wait(5s)
      expect score(tab) == "0 belts"
    }
    "load again" => {
      tab.click("Load again: belt 1")
      wait(5s)
      expect drawn(tab, ".belt") == "E"
    }
    else => for button in ["Give up", "Keep cooking"] { tab.click(button) }
  }

  later = open_tab("/?night=2")
  expect score(later) == "2 belts" and drawn(later, "#belt-2 .back") == ".CC."
}

test "giving up just after sending a belt works, however long the answer takes" {
  tab = open_tab("/?night=2")
  set_off(tab, "SCCC")
  tab.click("Give up")
  wait(each(0s, 2s))
  tab.click("Show me")
  expect tab.texts(css(".ending h2")) == ["You gave up after 1 belt."]
}

test "a repeated belt is said to be free as it sets off" {
  tab = open_tab("/?night=2")
  send(tab, "SCCC")
  set_off(tab, "SCCC")
  expect tab.is_visible("That's the same as belt 1, so it's free.")
  expect tab.texts(css(".current h3, .on-its-way")) == ["Belt 1", "On its way round…"]
  wait(4s)
  expect score(tab) == "1 belt" and drawn(tab, ".belt") == ".CC."
}

test "a belt that's loaded again from its own entry counts at once, and is then a repeat" {
  tab = open_tab("/?night=2")
  set_off(tab, "SCCC")
  wait(500ms)
  tab.click("Load again: belt 1")
  expect drawn(tab, "#belt-1 .back") == ".CC." and score(tab) == "1 belt"
  expect drawn(tab, ".belt") == "SCCC" and not tab.is_visible("Call it back")
  tab.click("Send the belt")
  expect tab.is_visible("That's the same as belt 1, so it's free.")
  wait(4s)
  expect drawn(tab, ".belt") == ".CC." and tab.texts(css(".entry h3")) == ["Belt 1"]
}

test "loading a suggested belt counts the one that's out, and doesn't send the new one" {
  tab = open_tab("/?night=2")
  expect take_hint(tab) == "Try this belt."
  set_off(tab, "SCCC")
  wait(500ms)
  tab.click(css(".notebook .hint button"))
  for pause in [0s, 5s] {
    wait(pause)
    expect drawn(tab, "#belt-1 .back") == ".CC." and score(tab) == "2 belts"
    expect drawn(tab, ".belt") == "PCESEESS" and tab.is_enabled("Send the belt")
    expect hint_shown(tab) == ""
  }
}
