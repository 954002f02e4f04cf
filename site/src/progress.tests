import test_tabs { css, open_tab, wait }
import ./screen { answer, drawn, load, seated, send }

with test_tabs

test "a reload keeps the cards, and doesn't take back a belt that's on its way" {
  tab = open_tab("/?night=4")
  tab.click("Owl")
  load(tab, "CCC")
  tab.click("Send the belt")
  tab.reload()
  expect seated(tab) == ["Owl", "?", "?"]
  expect drawn(tab, "#belt-1 .back") == "..C"
}

test "an address that names no puzzle opens the first night that's unsolved" {
  tab = open_tab(each("/", "/?night=0", "/?night=11", "/?party=six&deal=1", "/?party=four&deal=x"))
  answer(tab, ["Fox"])
  expect tab.is_visible("Night 1: A Lone Regular")
  tab.reload()
  expect tab.is_visible("Night 2: Who Sat First?")
}

test "two tabs cook for the same diners at once" {
  (one, other) = (open_tab("/?night=1"), open_tab("/?night=1"))
  load(one, "ES")
  load(other, "SE")
  one.click("Send the belt")
  other.click("Send the belt")
  wait(4s)
  expect (drawn(one, ".belt"), drawn(other, ".belt")) == ("E.", "SE")
  load(one, "CC")
  answer(other, ["Fox"])
  expect one.texts(css(".ending h2")) == ["Solved in 2 belts!"]
}

test "the game can be played when nothing can be saved" {
  tab = open_tab("/")
  tab.set_storage_full(true)
  send(tab, "ES")
  answer(tab, ["Fox"])
  expect tab.texts(css(".ending h2")) == ["Solved in 1 belt!"]
}

test "a saved belt that the diners couldn't have left isn't believed" {
  tab = open_tab("/")
  send(tab, "ES")
  key = "diners-behind-the-curtain"
  text = tab.stored(:local, key) else panic("nothing was saved")
  tab.store(:local, key, text.replace(`["egg",null]`, `[null,null]`))
  tab.reload()
  expect tab.texts(css(".score strong")) == ["0 belts"]
}
