import test_tabs { css, open_tab, wait }
import ./screen {
  answer, drawn, give_up, load, score, seated, send, set_off, stars_in_menu, start_over,
}
import ./storing { edit_save, replace_save }

with test_tabs

const first_release_save: [u8] = embed "first_release_save.json"

test "a reload keeps the cards, and doesn't take back a belt that's on its way" {
  tab = open_tab("/?night=4")
  tab.click("Owl")
  set_off(tab, "CCC")
  tab.reload()
  expect seated(tab) == ["Owl", "?", "?"]
  expect drawn(tab, "#belt-1 .back") == "..C"
}

test "an address that names no puzzle opens the first night that's unsolved" {
  tab = open_tab(each("/", "/?night=0", "/?night=11", "/?party=six&deal=1", "/?party=four&deal=x"))
  answer(tab, ["Fox"])
  expect tab.is_visible("Night 1: A Lone Regular")
  tab.reload()
  expect tab.is_visible("Night 2: Who Sat First?")
}

test "two tabs cook for the same diners at once" {
  (one, other) = (open_tab("/?night=1"), open_tab("/?night=1"))
  set_off(one, "ES")
  set_off(other, "SE")
  wait(4s)
  expect (drawn(one, ".belt"), drawn(other, ".belt")) == ("E.", "SE")
  load(one, "CC")
  answer(other, ["Fox"])
  expect one.texts(css(".ending h2")) == ["Solved in 2 belts!"]
}

test "the game can be played when nothing can be saved" {
  tab = open_tab("/")
  tab.set_storage_full(true)
  send(tab, "ES")
  answer(tab, ["Fox"])
  expect tab.texts(css(".ending h2")) == ["Solved in 1 belt!"]
}

test "a saved belt that the diners couldn't have left isn't believed" {
  tab = open_tab("/")
  send(tab, "ES")
  edit_save(tab, `["egg",null]`, `[null,null]`)
  tab.reload()
  expect score(tab) == "0 belts"
}

test "a night keeps its stars when another night's save can't be read" {
  tab = open_tab("/?night=1")
  answer(tab, ["Fox"])
  tab.click("Next night")
  send(tab, "ES")
  edit_save(tab, `["egg",null]`, `[null,null]`, is_heard: false)
  tab.reload()
  expect stars_in_menu(tab) == [3, 0, 0, 0, 0, 0, 0, 0, 0, 0]
}

test "starting over asks first, and erases only that puzzle's game" {
  tab = open_tab("/?party=three&deal=2")
  send(tab, "CEP")
  tab.visit("/?night=1")
  send(tab, "E")
  send(tab, "S")
  answer(tab, ["Fox"])
  tab.click("Next night")
  answer(tab, ["Cat", "Owl"])
  for button in ["Start over", "Cancel"] { tab.click(button) }
  expect tab.is_visible("Solved in 0 belts!")
  expect stars_in_menu(tab) == [2, 3, 0, 0, 0, 0, 0, 0, 0, 0]
  start_over(tab)
  expect stars_in_menu(tab) == [2, 3, 0, 0, 0, 0, 0, 0, 0, 0]

  // The same diners are still there.
  answer(tab, ["Cat", "Owl"])
  expect tab.is_visible("Solved on a replay in 0 belts.")
  tab.visit("/?party=three&deal=2")
  expect drawn(tab, "#belt-1 .sent") == "CEP"
}

test "each walk-in party has a game of its own" {
  tab = open_tab("/?party=four&deal=1")
  send(tab, "CEP")
  for address in [
    "/?party=four&deal=2", "/?party=four&deal=-1", "/?party=three&deal=1", "/?night=1",
  ] {
    tab.visit(address)
    expect tab.screen() == open_tab(address, browser: "unused").screen()
  }

  tab.visit("/?party=four&deal=1")
  expect drawn(tab, "#belt-1 .sent") == "CEP"
}

test "a night that was given up is still the next one to play" {
  tab = open_tab("/")
  give_up(tab)
  tab.click("Next night")
  answer(tab, ["Cat", "Owl"])
  tab.visit("/")
  expect tab.is_visible("Night 1: A Lone Regular")
}

test "a tab that missed the end of a puzzle catches up, and doesn't play on" {
  tab = open_tab("/?night=1")
  tab.press_in("Fox", "enter")
  load(tab, "ES")
  edit_save(tab, `"playing"`, `"given_up"`, is_heard: false)
  tab.click(each("Send the belt", "Lift the curtain"))
  expect tab.texts(css(".ending h2")) == ["You gave up after 0 belts."]
}

test "the seating that's judged is the one that the player sees" {
  tab = open_tab("/?night=1")
  tab.press_in("Fox", "enter")
  edit_save(tab, `"seats":["fox"]`, each(`"seats":[null]`, `"seats":["cat"]`), is_heard: false)
  tab.click("Lift the curtain")
  expect tab.texts(css(".ending h2")) == ["Solved in 0 belts!"]
}

test "a yes to erasing one game doesn't erase the next, which another tab has begun" {
  (one, other) = (open_tab("/?night=2"), open_tab("/?night=2"))
  give_up(one)
  one.click("Start over")
  start_over(other)
  answer(other, ["Cat", "Owl"])
  one.click("Replay")
  expect stars_in_menu(other)[1] == 1
  expect other.texts(css(".ending h2")) == ["Solved on a replay in 0 belts."]
}

test "a tab that missed a fresh start isn't charged for a try that it shows to be free" {
  tab = open_tab("/?night=1")
  tab.press_in("Cat", "enter")
  send(tab, "S")
  expect tab.is_visible("Belt 1 rules this seating out.")
  edit_save(tab, `[{"plates":["salmon"],"returned":["salmon"]}]`, `[]`, is_heard: false)
  tab.click("Lift the curtain")
  expect score(tab) == "0 belts"
}

test "plates that were never sent are cleared away when another tab ends the puzzle" {
  (one, other) = (open_tab("/?night=1"), open_tab("/?night=1"))
  send(one, "ES")
  load(one, "CC")
  expect one.count(css(".unload")) == 2
  answer(other, ["Fox"])
  expect one.count(css(".unload")) == 0
  one.click("Watch belt 1")
  wait(9s)
  expect drawn(one, ".belt") == "E."
}

// The layout is checked against saved/, but that doesn't know the keys that the sheets go under.
test "progress that the first release saved still opens" {
  tab = open_tab("/")
  replace_save(tab, first_release_save.utf8_lossy())
  expect stars_in_menu(tab) == [2, 0, 0, 0, 0, 0, 0, 0, 0, 0]
  expect tab.is_visible("Disproves Cat. Counts as 2 belts.")
  tab.visit("/?party=three&deal=1")
  expect drawn(tab, "#belt-1 .back") == "E..C"
  expect seated(tab) == ["Panda", "?", "?"]
  expect tab.texts(css(".crossed-out strong")) == ["Frog"]
  expect tab.count(css(".hint")) == 0 and score(tab) == "1 belt"
}
