// Fox is hidden on night 1, Cat and Owl on night 2, and Mouse, Bear and Fox on night 4.
import test_tabs { BrowserTab, css, open_tab, role, wait }
import ./screen {
  answer, drawn, give_up, hint_shown, score, seat, seated, send, set_off, take_hint,
}

with test_tabs

const notice = "Called back. That one was free."

fn is_too_late(tab: BrowserTab) -> Bool {
  before = tab.screen()
  tab.press("z")
  not tab.is_visible("Call it back") and tab.screen() == before
}

test "a belt that's called back is loaded again, and costs no star" {
  tab = open_tab("/?night=1")
  set_off(tab, "E")
  wait(1s)
  tab.click("Call it back")
  expect drawn(tab, ".belt") == "E" and tab.is_visible(notice)
  expect tab.count(css(".entry")) == 0 and score(tab) == "0 belts"
  set_off(tab, "CS")
  wait(4s)
  expect tab.texts(css(".entry h3")) == ["Belt 1"] and drawn(tab, "#belt-1 .back") == "E.S"
  answer(tab, ["Fox"])
  expect tab.is_visible("Solved in 1 belt!") and tab.count(css(".ending .earned")) == 3
}

test "after a second and a half it's too late" {
  tab = open_tab("/?night=2")
  set_off(tab, "SCCC")
  wait(1450ms)
  expect tab.is_visible("Call it back")
  wait(100ms)
  expect is_too_late(tab)
}

test "a belt that's let go is home in 3.6 seconds" {
  tab = open_tab("/?night=2")
  set_off(tab, "SCCC")
  wait(2s)
  expect is_too_late(tab)
  wait(1550ms)
  expect tab.is_visible("Hurry it along")
  wait(150ms)
  expect tab.texts(css(".entry h3")) == ["Belt 1"] and drawn(tab, "#belt-1 .back") == ".CC."
  expect score(tab) == "1 belt"
}

test "a belt that's been hurried can't be called back" {
  tab = open_tab("/?night=2")
  set_off(tab, "SCCC")
  if each(false, true) {
    tab.press("s")
  } else {
    wait(400ms)
    tab.click("Hurry it along")
  }

  expect is_too_late(tab) and score(tab) == "1 belt"
}

test "calling back by key leaves the cards and the notebook alone, even after a reload" {
  set_time_limit(120s)
  tab = open_tab("/?night=4")
  set_off(tab, "ESPCESPC")
  wait(4s)
  seat(tab, "Mouse", 1)
  tab.click("Cross out Cat")
  set_off(tab, "CCEP")
  wait(500ms)
  tab.press("z")
  expect drawn(tab, ".belt") == "CCEP"
  wait(each(5s, 0s))
  for is_reloaded in [false, true] {
    if is_reloaded { tab.reload() }
    expect seated(tab) == ["Mouse", "?", "?"] and tab.texts(css(".crossed-out strong")) == ["Cat"]
    expect tab.texts(css(".entry h3, .suspects")) == ["Belt 1", "3 seatings are left"]
    expect score(tab) == "1 belt"
  }
}

test "a card that's moved while the belt is out stays where it was put" {
  tab = open_tab("/?night=4")
  set_off(tab, "CCEP")
  seat(tab, "Mouse", 1)
  tab.click("Cross out Cat")
  if each(true, false) { tab.click("Call it back") } else { wait(4s) }
  expect seated(tab) == ["Mouse", "?", "?"] and tab.texts(css(".crossed-out strong")) == ["Cat"]
}

test "a belt can be called back again and again, with the whole time for each" {
  set_time_limit(120s)
  tab = open_tab("/?night=4")
  set_off(tab, "CCEP")
  for _ in 0..3 {
    wait(1400ms)
    tab.click("Call it back")
    expect score(tab) == "0 belts"
    tab.click("Send the belt")
  }

  wait(4s)
  expect tab.texts(css(".entry h3")) == ["Belt 1"] and drawn(tab, "#belt-1 .back") == "..E."
  expect score(tab) == "1 belt"
}

test "a suggested belt that's called back is still the hint, and still paid for" {
  tab = open_tab("/?night=2")
  expect take_hint(tab) == "Try this belt."
  suggested = drawn(tab, ".current-hint .suggested")
  for button in ["Load it", "Send the belt", "Call it back"] { tab.click(button) }
  expect suggested != "" and drawn(tab, ".belt") == suggested
  expect tab.texts(css(".entry h3, .notebook .hint p")) == ["Try this belt."]
  expect score(tab) == "1 belt" and hint_shown(tab) == "Try this belt."
  expect take_hint(tab) == "Try this belt." and score(tab) == "1 belt"
  expect drawn(tab, ".current-hint .suggested") == suggested
}

test "with reduced motion there's nothing to call back" {
  tab = open_tab("/?night=2")
  tab.set_reduced_motion(true)
  set_off(tab, "SCCC")
  expect drawn(tab, ".belt") == ".CC." and score(tab) == "1 belt" and is_too_late(tab)
}

test "calling back a repeated belt keeps the entry that it repeats" {
  tab = open_tab("/?night=2")
  for belt in ["SCCC", "E"] { send(tab, belt) }
  set_off(tab, each("SCCC", "E"))
  tab.click("Call it back")
  expect [drawn(tab, "#belt-1 .back"), drawn(tab, "#belt-2 .back")] == [".CC.", "E"]
  expect score(tab) == "2 belts" and tab.is_enabled("Send the belt")
}

test "a belt that disproves a seating, or that's being watched, can't be called back" {
  tab = open_tab("/?night=1")
  answer(tab, ["Cat"])
  expect tab.is_visible("Hurry it along") and is_too_late(tab) and score(tab) == "2 belts"
  give_up(tab)
  expect is_too_late(tab)
}

test "a double click on Call it back leaves every plate loaded and unsent" {
  (width, height) = each((320, 600), (700, 1000), (1280, 800))
  tab = open_tab("/?night=4")
  tab.resize(width, height)
  set_off(tab, "ESPCESPC")
  call_back = tab.bounding_box("Call it back")
  tab.double_click("Call it back")
  expect drawn(tab, ".belt") == "ESPCESPC" and tab.is_enabled("Send the belt")
  expect not tab.bounding_boxes(css("main button")).any(button => button.overlaps(call_back))
}

test "a belt that's out can't be changed until it's called back" {
  tab = open_tab("/?night=4")
  set_off(tab, "CCEP")
  wait(500ms)
  for key in ["1", "backspace"] { tab.press(key) }
  expect drawn(tab, ".belt") == "CCEP"
  expect tab.is_disabled("Clear") and tab.count(css(".unload")) == 0
  for key in ["z", "backspace", "s"] { tab.press(key) }
  expect drawn(tab, ".belt") == "CCE"
  wait(4s)
  expect drawn(tab, ".belt") == "..E" and score(tab) == "1 belt"
}

test "the key doesn't call a belt back while the help is open" {
  tab = open_tab("/?night=2")
  set_off(tab, "SCCC")
  wait(300ms)
  tab.press("?")
  expect tab.is_visible(role(:dialog, "How to play"))
  wait(300ms)
  tab.press("z")
  wait(4s)
  tab.click("Close")
  expect drawn(tab, ".belt") == ".CC." and score(tab) == "1 belt"
}
