import test_tabs { css, open_tab, wait }
import ./screen {
  answer, drawn, ending_of, give_up, score, seated, send, set_off, stars_in_menu, start_over,
  take_hint,
}

with test_tabs

test "a reload keeps the cards, and doesn't take back a belt that's on its way" {
  tab = open_tab("/?night=4")
  tab.click("Owl")
  set_off(tab, "CCC")
  tab.reload()
  expect seated(tab) == ["Owl", "?", "?"]
  expect drawn(tab, "#belt-1 .back") == "..C"
}

test "an address that names no puzzle opens the first night that's unsolved" {
  tab = open_tab(each("/", "/?night=0", "/?night=11", "/?party=six&deal=1", "/?party=four&deal=x"))
  answer(tab, ["Fox"])
  expect tab.is_visible("Night 1: A Lone Regular")
  tab.reload()
  expect tab.is_visible("Night 2: Who Sat First?")
}

test "starting over asks first, and erases only that puzzle's game" {
  tab = open_tab("/?party=three&deal=2")
  send(tab, "CEP")
  tab.visit("/?night=1")
  send(tab, "E")
  send(tab, "S")
  answer(tab, ["Fox"])
  tab.click("Next night")
  answer(tab, ["Cat", "Owl"])
  for button in ["Start over", "Cancel"] { tab.click(button) }
  expect tab.is_visible("Solved in 0 belts!")
  expect stars_in_menu(tab) == [2, 3, 0, 0, 0, 0, 0, 0, 0, 0]
  start_over(tab)
  expect stars_in_menu(tab) == [2, 3, 0, 0, 0, 0, 0, 0, 0, 0]

  // The same diners are still there.
  answer(tab, ["Cat", "Owl"])
  expect tab.is_visible("Solved on a replay in 0 belts.")
  tab.visit("/?party=three&deal=2")
  expect drawn(tab, "#belt-1 .sent") == "CEP"
}

test "each walk-in party has a game of its own" {
  tab = open_tab("/?party=four&deal=1")
  send(tab, "CEP")
  for address in [
    "/?party=four&deal=2", "/?party=four&deal=-1", "/?party=three&deal=1", "/?night=1",
  ] {
    tab.visit(address)
    expect tab.screen() == open_tab(address, browser: "unused").screen()
  }

  tab.visit("/?party=four&deal=1")
  expect drawn(tab, "#belt-1 .sent") == "CEP"
}

test "a night that was given up is still the next one to play" {
  tab = open_tab("/")
  give_up(tab)
  tab.click("Next night")
  answer(tab, ["Cat", "Owl"])
  tab.visit("/")
  expect tab.is_visible("Night 1: A Lone Regular")
}

test "the game can be played when nothing can be saved" {
  tab = open_tab("/")
  tab.set_storage_full(true)
  send(tab, "ES")
  answer(tab, ["Fox"])
  expect tab.texts(css(".ending h2")) == ["Solved in 1 belt!"]
}

test "belts add up when nothing can be saved" {
  tab = open_tab("/?night=2")
  send(tab, "E")
  tab.set_storage_full(true)
  for belt in ["S", "SCCC"] {
    set_off(tab, belt)
    wait(4s)
  }

  expect score(tab) == "3 belts" and drawn(tab, "#belt-3 .back") == ".CC."
}

test "a hint is paid for when nothing can be saved" {
  tab = open_tab("/?night=1")
  tab.set_storage_full(true)
  for _ in 0..2 {
    expect take_hint(tab) == "Try this belt." and score(tab) == "1 belt"
  }
}

test "a replay is a replay when nothing can be saved" {
  tab = open_tab("/?night=1")
  tab.set_storage_full(true)
  give_up(tab)
  start_over(tab)
  answer(tab, ["Fox"])
  expect ending_of(tab) == ("Solved on a replay in 0 belts. Par is 1.", 1)
}

test "a player who can't save is told as the first belt sets off" {
  tab = open_tab("/?night=2")
  tab.set_storage_full(true)
  set_off(tab, "E")
  expect tab.is_visible("Your changes couldn't be saved on this device.")
}
