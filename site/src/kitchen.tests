import test_tabs { css, open_tab, wait }
import ./screen { caption, drawn, load, send, set_off }

with test_tabs

test "a belt goes behind the curtain, and comes back with gaps" {
  tab = open_tab("/?night=4")
  expect tab.is_disabled("Send the belt")
  set_off(tab, "CSPEPC")
  wait(500ms)
  expect drawn(tab, ".belt") == "CSPEPC"
  expect tab.is_disabled("Add salmon")
  wait(4s)
  expect drawn(tab, ".belt") == "...E.C"
  expect caption(tab) == "4 plates were eaten. Pick a dish to start the next belt."
  expect tab.is_disabled("Send the belt")
}

test "a belt holds eight plates, which can be taken off again" {
  tab = open_tab("/?night=4")
  load(tab, "ESPCESPC")
  expect tab.is_disabled("Add egg roll")
  tab.click("Take off plate 2, salmon")
  expect drawn(tab, ".belt") == "EPCESPC"
  tab.click("Clear")
  expect drawn(tab, ".belt") == ""
}

test "the next dish starts a new belt" {
  tab = open_tab("/?night=4")
  send(tab, "CCC")
  expect drawn(tab, ".belt") == "..C"
  load(tab, "E")
  wait(5s)
  expect drawn(tab, ".belt") == "E"
}

// The other tests know a plate by its `data-dish`, which a player can't see.
test "each dish is drawn as itself, and an eaten one as a gap" {
  tab = open_tab("/?night=1")
  send(tab, "SPCES")
  marks = [
    ".rim-salmon ~ [fill='#fb7a3c']",
    ".rim-shrimp ~ [fill='#ffe3e0']",
    ".rim-cucumber ~ g [fill='#7ccb4d']",
    ".rim-egg ~ [fill='#ffd94a']",
    ".gap",
  ]

  for row in [".belt", ".back"] {
    for at, own in marks {
      expect marks.filter(mark => tab.count(css("{row} > :nth-child({at + 1}) {mark}")) > 0)
        == [own]
    }
  }
}
