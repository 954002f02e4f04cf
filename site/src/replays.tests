// Fox is hidden on night 1, and Cat and Owl on night 2.
import test_tabs { css, open_tab }
import ./screen {
  answer, drawn, ending_of, give_up, replay_note, seated, send, stars_in_menu, start_over,
}

with test_tabs

test "a night that's started over keeps its stars, and still counts as solved" {
  tab = open_tab("/?night=1")
  send(tab, "ECS")
  expect drawn(tab, "#belt-1 .back") == "E.S"
  tab.click("Cross out Cat")
  answer(tab, ["Fox"])
  expect ending_of(tab) == ("Solved in 1 belt! Par is 1.", 3)

  won = tab.screen()
  tab.click("Start over")
  expect tab.is_visible("Start over? Your belts are erased, and your stars are kept.")
  tab.click("Cancel")
  expect tab.screen() == won

  start_over(tab)
  expect seated(tab) == ["?"] and tab.count(css(".entry, .crossed-out")) == 0
  expect stars_in_menu(tab)[0] == 3
  tab.visit("/")
  expect tab.is_visible("Night 2: Who Sat First?")

  tab.visit("/?night=1")
  give_up(tab)
  expect ending_of(tab) == ("You gave up after 0 belts. Par is 1.", 3)
  tab.visit("/")
  expect tab.is_visible("Night 2: Who Sat First?")
}

test "copying the answer after giving up earns one star" {
  tab = open_tab("/?night=2")
  expect not tab.is_visible(replay_note)
  give_up(tab)
  start_over(tab)
  expect tab.has_text(css(".notebook"), replay_note)
  answer(tab, ["Cat", "Owl"])
  expect ending_of(tab) == ("Solved on a replay in 0 belts. Par is 2.", 1)
  expect not tab.is_visible(replay_note)
  expect stars_in_menu(tab)[1] == 1
}

test "a replay that takes fewer belts leaves the first game's stars" {
  tab = open_tab("/?night=1")
  for belt in ["E", "S"] { send(tab, belt) }
  answer(tab, ["Fox"])
  expect ending_of(tab) == ("Solved in 2 belts! Par is 1.", 2)
  start_over(tab)
  send(tab, "E")
  expect tab.is_visible(replay_note)
  answer(tab, ["Fox"])
  expect ending_of(tab) == ("Solved on a replay in 1 belt. Par is 1.", 2)
}

test "a night that's given up twice is unsolved until a replay is won, even after a reload" {
  tab = open_tab("/?night=1")
  give_up(tab)
  start_over(tab)
  give_up(tab)
  expect ending_of(tab) == ("You gave up after 0 belts. Par is 1.", 0)
  expect stars_in_menu(tab)[0] == 0 and not tab.is_visible(replay_note)
  tab.visit("/")
  expect tab.is_visible("Night 1: A Lone Regular")

  start_over(tab)
  tab.reload()
  answer(tab, ["Fox"])
  expect ending_of(tab) == ("Solved on a replay in 0 belts. Par is 1.", 1)
  tab.visit("/")
  expect tab.is_visible("Night 2: Who Sat First?")
}

test "the help explains replays under Scoring" {
  tab = open_tab("/")
  tab.click("How to play")
  help = tab.texts(css(".sheet-of-paper")).join("")
  expect help.cut_text("Scoring").1 is some(scoring) and scoring.contains("is a replay")
}
