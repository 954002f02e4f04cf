import test_tabs { css, open_tab }
import ./screen { seated }

with test_tabs

test "cards fill the seats in turn, starting from the one that's chosen" {
  tab = open_tab("/?night=4")
  tab.click("Seat 2, empty")
  tab.click("Owl")
  tab.click("Cat")
  expect seated(tab) == ["?", "Owl", "Cat"]
  tab.click("Fox")
  expect seated(tab) == ["Fox", "Owl", "Cat"]
  expect tab.texts(css(".seat-badge")) == ["Seat 3", "Seat 1", "Seat 2"]
}

test "seated cards can be swapped, replaced and taken back" {
  tab = open_tab("/?night=4")
  for card in ["Cat", "Fox", "Owl", "Cat"] { tab.click(card) }
  expect seated(tab) == ["Owl", "Fox", "Cat"]
  tab.click("Bear")
  expect seated(tab) == ["Owl", "Fox", "Bear"]
  tab.click("Bear")
  tab.click("Empty seat 1")
  expect seated(tab) == ["?", "Fox", "?"]
}

test "a card is never both seated and crossed out" {
  tab = open_tab("/?night=4")
  tab.click("Cat")
  tab.click("Cross out Cat")
  expect seated(tab) == ["?", "?", "?"]
  expect tab.texts(css(".crossed-out strong")) == ["Cat"]
  tab.click("Cat")
  expect tab.count(css(".crossed-out")) == 0
}
