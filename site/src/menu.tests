import test_tabs { css, open_tab, wait }
import ./screen { answer, drawn, give_up, load, seated, send, set_off, start_over }

with test_tabs

test "the nights lead one to the next, and then to walk-ins" {
  set_time_limit(120s)
  tab = open_tab("/")
  for index, night in nights {
    expect tab.is_visible("Night {index + 1}: {night.title}")
    answer(tab, night.puzzle.seating.map(habit => habit.title))
    tab.click(if index < 9 { "Next night" } else { "Seat another party" })
  }

  expect seated(tab) == ["?", "?", "?", "?", "?"]
}

test "the menu shows each night's stars, even once it's started over" {
  tab = open_tab("/?night=2")
  for belt in ["E", "S", "P"] { send(tab, belt) }
  answer(tab, ["Cat", "Owl"])
  tab.click("Puzzles")
  expect tab.name_of(css(".nights a:nth-child(2) .stars")) == "2 of 3 stars"
  expect tab.count(css(".nights .earned")) == 2
  tab.click("Close")
  start_over(tab)
  expect seated(tab) == ["?", "?"] and tab.count(css(".entry")) == 0
  tab.click("Puzzles")
  expect tab.count(css(".nights .earned")) == 2
}

test "a moving belt stays with its own puzzle" {
  tab = open_tab("/")
  set_off(tab, "ES")
  tab.click("Puzzles")
  tab.click(css(".nights a:nth-child(3)"))
  load(tab, "C")
  wait(4s)
  expect drawn(tab, ".belt") == "C" and tab.count(css(".entry")) == 0
  tab.back()
  expect drawn(tab, ".belt") == "" and drawn(tab, "#belt-1 .back") == "E."
}

test "a walk-in party's address gives a friend the same diners" {
  tab = open_tab("/")
  tab.click("Puzzles")
  tab.click("Party of four")
  expect tab.is_visible("1,680 ways")
  friend = open_tab(tab.address(), browser: "phone")
  for player in [tab, friend] { give_up(player) }

  expect tab.count(css(".diner")) == 4
  expect friend.texts(css(".diner text")) == tab.texts(css(".diner text"))
}

test "another party is a new deal of the same size" {
  tab = open_tab("/?party=three&deal=1")
  var addresses = Set.of([tab.address()])
  for _ in 0..2 {
    give_up(tab)
    tab.click("Seat another party")
    expect seated(tab) == ["?", "?", "?"]
    addresses.add(tab.address())
  }

  expect addresses.size == 3
}
