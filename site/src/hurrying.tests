// When a press hurries a belt. Fox is hidden on night 1, and Cat and Owl on night 2.
import test_tabs { css, open_tab, wait }
import ./screen { answer, caption, drawn, load, score, send, set_off }

with test_tabs

test "a double click or a double tap sends one belt, which can be called back" {
  set_time_limit(120s)
  is_touch = each(false, true)
  tab = open_tab("/?night=1")
  load(tab, "E")
  for pause in [200ms, 800ms] {
    if is_touch { tab.tap(css(".send")) } else { tab.click(css(".send")) }
    wait(pause)
    expect caption(tab) == "The belt is going round…"
  }

  tab.click("Call it back")
  expect drawn(tab, ".belt") == "E" and score(tab) == "0 belts"
  set_off(tab, "CS")
  wait(4s)
  expect drawn(tab, ".belt") == "E.S"
  answer(tab, ["Fox"])
  expect tab.is_visible("Solved in 1 belt!") and tab.count(css(".ending .earned")) == 3
}

test "the button hurries a belt after half a second, and the key at once" {
  tab = open_tab("/?night=2")
  load(tab, "SCCC")
  if each(false, true) {
    for _ in 0..2 { tab.press("s") }
  } else {
    tab.click("Send the belt")
    wait(500ms)
    tab.click("Hurry it along")
  }

  expect drawn(tab, "#belt-1 .back") == ".CC." and score(tab) == "1 belt"
  expect not tab.is_visible("Call it back")
}

test "the button does nothing for just the first 0.4 seconds of any belt that's sent" {
  tab = open_tab("/?night=2")
  tab.set_frame_rate(10)
  match each("first", "repeated", "called back") {
    "first" => load(tab, "SCCC")
    "repeated" => {
      send(tab, "SCCC")
      load(tab, "SCCC")
    }
    else => {
      set_off(tab, "SCCC")
      wait(300ms)
      tab.press("z")
    }
  }

  if each(false, true) { tab.press("s") } else { tab.click("Send the belt") }

  // A press that does nothing doesn't put off the next.
  is_by_enter = each(false, true)
  var elapsed = 0ms
  for pause in [0ms, 200ms, 199ms, each(1ms, 1s)] {
    wait(pause)
    elapsed += pause
    if is_by_enter { tab.press_in("Hurry it along", "enter") } else { tab.click("Hurry it along") }
    expect tab.is_visible("Call it back") == (elapsed < 400ms)
    expect drawn(tab, ".belt") == if elapsed < 400ms { "SCCC" } else { ".CC." }
  }
}

test "the button hurries a belt that disproves a seating at once, even just after one was sent" {
  tab = open_tab("/?night=1")
  send(tab, "C")
  answer(tab, ["Cat"])
  tab.click("Hurry it along")
  expect tab.is_visible("Send the belt") and score(tab) == "3 belts"
}

test "a belt that's being watched can be hurried, though not called back" {
  set_time_limit(120s)
  tab = open_tab("/?night=2")
  set_off(tab, "SCCC")
  wait(4s)
  answer(tab, ["Cat", "Owl"])
  wait(9s)
  tab.click("Watch belt 1")
  wait(500ms)
  before = tab.screen()
  tab.press("z")
  expect tab.screen() == before and drawn(tab, ".belt") == "SCCC"
  tab.press("s")
  expect drawn(tab, ".belt") == ".CC." and tab.is_visible("Solved in 1 belt!")
  expect [1, 2].map(seat => drawn(tab, "#diner-{seat} .helpings")) == ["S", "C"]
}
