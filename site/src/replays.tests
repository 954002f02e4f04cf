// Fox is hidden on night 1, and Cat and Owl on night 2.
import test_tabs { BrowserTab, css, open_tab }
import ./screen { answer, drawn, give_up, seated, send, stars_in_menu, start_over }

with test_tabs

// What the ending says, and how many stars it shows.
fn ending_of(tab: BrowserTab) -> (Text, Int) {
  (tab.texts(css(".ending h2")).join(""), tab.count(css(".ending .earned")))
}

test "a night that's started over keeps its stars, and still counts as solved" {
  tab = open_tab("/?night=1")
  send(tab, "ECS")
  expect drawn(tab, "#belt-1 .back") == "E.S"
  tab.click("Cross out Cat")
  answer(tab, ["Fox"])
  expect ending_of(tab) == ("Solved in 1 belt!", 3)

  won = tab.screen()
  tab.click("Start over")
  expect tab.is_visible("Start over? Your belts are erased, and your stars are kept.")
  tab.click("Cancel")
  expect tab.screen() == won

  start_over(tab)
  expect seated(tab) == ["?"] and tab.count(css(".entry, .crossed-out")) == 0
  expect stars_in_menu(tab)[0] == 3
  tab.visit("/")
  expect tab.is_visible("Night 2: Who Sat First?")

  tab.visit("/?night=1")
  give_up(tab)
  expect ending_of(tab) == ("You gave up after 0 belts.", 3)
  tab.visit("/")
  expect tab.is_visible("Night 2: Who Sat First?")
}

test "copying the answer after giving up earns one star" {
  tab = open_tab("/?night=2")
  give_up(tab)
  start_over(tab)
  answer(tab, ["Cat", "Owl"])
  expect stars_in_menu(tab)[1] == 1
}
