// The page stays still under a press, though what's below the kitchen changes.
import test_tabs { css, open_tab, wait }
import ./screen { drawn, load, open_on_phone, score, scroll_down, take_hint, tap_at }

with test_tabs

const to_the_foot = 5000.0

test "at the foot of the page, a second click hurries a suggested belt" {
  tab = open_tab("/?night=2")
  tab.resize(1366, 650)
  _ = take_hint(tab)
  tab.click(css(".current-hint button"))
  expect drawn(tab, ".belt") == "PCESEESS"
  scroll_down(tab, to_the_foot)
  tab.hover("Send the belt")
  for pause in [700ms, 0ms] {
    tab.pointer_down()
    tab.pointer_up()
    wait(pause)
  }

  expect drawn(tab, ".belt") == "PC..EE.." and score(tab) == "2 belts"
}

test "at the foot of a phone's page, a second tap hurries the first belt" {
  tab = open_on_phone("/?night=1", 390, 750)
  load(tab, "E")
  scroll_down(tab, to_the_foot)
  button = tab.bounding_box("Send the belt")
  tap_at(tab, button)
  expect tab.bounding_box("Hurry it along") == button
  wait(700ms)
  tap_at(tab, button)
  expect drawn(tab, "#belt-1 .back") == "E" and score(tab) == "1 belt"
}
