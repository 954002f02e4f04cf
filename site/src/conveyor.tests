import test_tabs { css, open_tab, wait }
import ./screen { answer, drawn, score }

with test_tabs

test "taking off the last plate empties the belt, even after a wrong answer" {
  tab = open_tab("/?night=1")
  screen.load(tab, "C")
  answer(tab, ["Cat"])
  wait(5s)
  tab.click("Take off plate 1, cucumber")
  expect drawn(tab, ".belt") == ""
}

test "a double click on Hurry doesn't send the plates that were waiting" {
  tab = open_tab("/?night=1")
  screen.load(tab, "CCP")
  answer(tab, ["Cat"])
  tab.double_click("Hurry it along")
  expect score(tab) == "2 belts"
}

test "however and whenever a belt is hurried, the plates that were waiting come back unsent" {
  tab = open_tab("/?night=1")
  tab.set_frame_rate(10)
  screen.load(tab, "CCP")
  answer(tab, ["Cat"])

  // The last of these is just after the belt has come home by itself.
  wait(each(0ms, 3500ms, 3900ms))
  way = each("button", "key", "held key")
  if way == "held key" { tab.key_down("s") }
  for _ in 0..if way == "held key" { 10 } else { 2 } {
    match way {
      "button" => if tab.is_enabled(css(".send")) { tab.click(css(".send")) }
      "key" => tab.press("s")
      else => tab.key_repeat("s")
    }

    wait(300ms)
  }

  wait(1s)
  expect score(tab) == "2 belts"
  expect drawn(tab, ".belt") == "CCP" and tab.is_enabled("Send the belt")
}

test "with reduced motion, a disproving belt is home at once, and the waiting plates follow" {
  tab = open_tab("/?night=4")
  tab.set_reduced_motion(true)
  screen.load(tab, "SPC")
  answer(tab, ["Mouse", "Cat", "Fox"])
  expect (drawn(tab, "#belt-1 .sent"), drawn(tab, "#belt-1 .back")) == ("E", ".")
  expect score(tab) == "2 belts" and not tab.is_visible("Hurry it along")
  wait(500ms)
  expect drawn(tab, ".belt") == "."
  wait(1s)
  expect drawn(tab, ".belt") == "SPC" and tab.is_enabled("Send the belt")
}

test "plates that are waiting for a round can be added to or cleared" {
  tab = open_tab("/?night=1")
  screen.load(tab, "CCP")
  answer(tab, ["Cat"])
  tab.press("s")
  (button, left) = each(("Add egg roll", "CCPE"), ("Clear", ""))
  tab.click(button)
  wait(2s)
  expect drawn(tab, ".belt") == left
}
