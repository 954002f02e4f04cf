import test_tabs { css, open_tab, wait }
import ./screen { answer, drawn, give_up, send }

with test_tabs

test "taking off the last plate empties the belt, even after a wrong answer" {
  tab = open_tab("/?night=1")
  screen.load(tab, "C")
  answer(tab, ["Cat"])
  wait(5s)
  tab.click("Take off plate 1, cucumber")
  expect drawn(tab, ".belt") == ""
}

test "a replay stops when another tab starts the puzzle over" {
  (one, other) = (open_tab("/?night=1"), open_tab("/?night=1"))
  send(one, "ES")
  give_up(one)
  for button in ["Start over", "Erase"] { other.click(button) }
  expect one.is_enabled("Add salmon")
}

test "a double click on Hurry doesn't send the plates that were waiting" {
  tab = open_tab("/?night=1")
  screen.load(tab, "CCP")
  answer(tab, ["Cat"])
  tab.double_click("Hurry it along")
  expect tab.texts(css(".score strong")) == ["2 belts"]
}
