// The hidden diners here are Mouse, Bear and Fox, and the spare cards are Cat and Owl.
import test_tabs { css, open_tab, wait }
import ./screen { answer, caption, drawn, give_up, load, score, send, start_over }

with test_tabs

test "the right seating lifts the curtain, and shows who ate what" {
  tab = open_tab("/?night=4")
  send(tab, "CSPEPC")
  expect tab.is_disabled("Lift the curtain")
  expect tab.count(css(".diner")) == 0
  answer(tab, ["Mouse", "Bear", "Fox"])
  expect tab.texts(css(".ending h2")) == ["Solved in 1 belt!"]
  expect tab.count(css(".ending .earned")) == 3
  expect tab.texts(css(".diner text")) == ["Mouse", "Bear", "Fox"]
  expect drawn(tab, "#diner-1 .helpings") == ""

  // The salmon has reached the mouse, and nothing has reached the bear.
  wait(2450ms)
  expect drawn(tab, ".belt") == "C.PEPC"
  wait(6s)
  expect [1, 2, 3].map(seat => drawn(tab, "#diner-{seat} .helpings")) == ["S", "CP", "P"]
  tab.click("Watch belt 1")
  expect drawn(tab, ".belt") == "CSPEPC"
}

test "a wrong seating costs two belts once, and comes with a belt that disproves it" {
  tab = open_tab("/?night=4")
  answer(tab, ["Mouse", "Cat", "Fox"])
  expect tab.is_disabled("Lift the curtain")
  wait(4s)
  expect (drawn(tab, "#belt-1 .sent"), drawn(tab, "#belt-1 .back")) == ("E", ".")
  expect tab.is_visible("Disproves Mouse, Cat, Fox. Counts as 2 belts.")
  expect tab.count(css(".differs")) == 1
  expect tab.texts(css(".advice")) == ["Belt 1 rules this seating out."]
  tab.click("Lift the curtain")
  expect tab.is_visible("Belt 1 already rules that seating out, so this try was free.")
  expect score(tab) == "2 belts"
  expect tab.count(css(".diner")) == 0
}

test "a half-loaded belt outlasts a wrong answer" {
  tab = open_tab("/?night=4")
  load(tab, "SPC")
  answer(tab, ["Mouse", "Cat", "Fox"])
  expect drawn(tab, ".belt") == "E"
  wait(4s)
  expect drawn(tab, ".belt") == "."
  tab.press("backspace")
  wait(1s)
  expect drawn(tab, ".belt") == "SPC"
  expect tab.is_enabled("Send the belt")
}

test "giving up asks first, and earns no stars" {
  tab = open_tab("/?night=4")
  tab.click("Give up")
  tab.click("Keep cooking")
  expect tab.is_visible("Cross out Cat")
  expect tab.count(css(".diner")) == 0
  give_up(tab)
  expect not tab.is_visible("Cross out Cat")
  expect tab.is_visible("No belt was sent, so everyone went home hungry.")
  expect caption(tab) == "Behind the curtain: Mouse, Bear, Fox."
  expect tab.count(css(".ending .earned")) == 0
}

test "each diner has their own face, and gets a plate only when it reaches them" {
  tab = open_tab("/?night=4")
  send(tab, "CSPEPC")
  give_up(tab)
  for seat, name in ["mouse", "bear", "fox"] {
    expect tab.count(css("#diner-{seat + 1} [data-face={name}]")) == 1
  }

  wait(2450ms)
  expect drawn(tab, ".belt") == "C.PEPC"
  expect [1, 2, 3].map(seat => drawn(tab, "#diner-{seat} .helpings")) == ["S", "", ""]
}

test "a finished puzzle takes no plates, and starting over stops the belt that's being watched" {
  tab = open_tab("/?night=1")
  send(tab, "ES")
  give_up(tab)
  for key in ["s", "1", "s"] { tab.press(key) }
  expect drawn(tab, ".belt") == "E." and tab.count(css(".entry")) == 1
  tab.click("Watch belt 1")
  start_over(tab)
  tab.press("2")
  expect drawn(tab, ".belt") == "S"
}
