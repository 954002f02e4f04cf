import test_tabs { css, open_tab, wait }
import ./screen { drawn, ending_of, send, set_off }

with test_tabs

test "README.md's example solves night 2" {
  tab = open_tab("/")
  tab.click("Puzzles")
  tab.click(css(".nights a", showing: "Who Sat First?"))
  expect tab.is_visible("6 ways")
  set_off(tab, "SCCC")
  wait(4s)
  expect drawn(tab, ".belt") == ".CC." and tab.is_visible("Only 1 seating is left")
  for card in ["Cat", "Owl"] { tab.click(card) }
  expect tab.is_visible("✓ Yours matches")
  tab.click("Lift the curtain")
  expect ending_of(tab) == ("Solved in 1 belt! Par is 2.", 3)
}

test "a belt can be loaded and sent from the keyboard" {
  tab = open_tab("/")
  for key in ["s", "backspace", "1", "2", "2", "backspace", "3", "4", "s", "1", "s"] {
    tab.press(key)
  }

  expect drawn(tab, ".belt") == "E.PC"
}

test "the help shows why the order matters" {
  tab = open_tab("/")
  tab.click("How to play")
  third_meals =
    [1, 2].map(at => tab.name_of(css(".example:nth-child({at}) .meals > :nth-child(3)")))
  expect third_meals == ["Fox takes the cucumber", "Nobody takes the cucumber"]
  tab.press("escape")
  expect tab.count(css(".example")) == 0
}

test "the help explains the question mark, the hints and their price" {
  tab = open_tab("/")
  tab.click("How to play")
  for sentence in [
    "A “?” is a missing plate",
    "A hint goes only by",
    "Each new hint counts as one belt",
  ] {
    expect tab.has_text(css(".sheet-of-paper"), sentence)
  }
}

test "the help mentions calling a belt back, and lists its key" {
  tab = open_tab("/")
  tab.click("How to play")
  expect tab.has_text(css(".sheet-of-paper"), "“Call it back” loads its plates again")
  tab.click(css("summary"))
  at = tab.texts(css("details dt")).find("Call the belt back") else panic("it isn't listed")
  expect tab.texts(css("details dd"))[at] == "Z"
}

test "with reduced motion, a belt comes back at once" {
  tab = open_tab("/")
  tab.set_reduced_motion(true)
  set_off(tab, "ES")
  expect drawn(tab, "#belt-1 .back") == "E."
}

test "the largest puzzle fits a phone" {
  tab = open_tab("/?night=10")
  tab.resize(360, 740)
  send(tab, "ESPCCPSE")
  for card in ["Monkey", "Rabbit", "Panda"] { tab.click(card) }
  expect not tab.overflows_horizontally(css("html"))
}

test "no run of random clicks breaks the page" {
  set_time_limit(120s)
  tab = open_tab(each("/", "/?night=2", "/?party=three&deal=7"))
  tab.set_frame_rate(4)
  tab.run_random_steps(150)
}
