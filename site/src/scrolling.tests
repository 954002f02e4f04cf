// The page stays still under a press, though what's below the kitchen changes.
import test_tabs { css, open_tab, wait }
import ./screen { drawn, load, open_on_phone, score, scroll_down, send, take_hint, tap_at }

with test_tabs

const to_the_foot = 5000.0

test "at the foot of the page, a second click hurries a suggested belt" {
  tab = open_tab("/?night=2")
  tab.resize(1366, 650)
  _ = take_hint(tab)
  tab.click(css(".current-hint button"))
  expect drawn(tab, ".belt") == "PCESEESS"
  scroll_down(tab, to_the_foot)
  tab.hover("Send the belt")
  for pause in [700ms, 0ms] {
    tab.pointer_down()
    tab.pointer_up()
    wait(pause)
  }

  expect drawn(tab, ".belt") == "PC..EE.." and score(tab) == "2 belts"
}

test "at the foot of a phone's page, a second tap hurries the first belt" {
  tab = open_on_phone("/?night=1", 390, 750)
  load(tab, "E")
  scroll_down(tab, to_the_foot)
  button = tab.bounding_box("Send the belt")
  tap_at(tab, button)
  expect tab.bounding_box("Hurry it along") == button
  wait(700ms)
  tap_at(tab, button)
  expect drawn(tab, "#belt-1 .back") == "E" and score(tab) == "1 belt"
}

test "the button stays put from before a belt is sent until it's home, whatever else changes" {
  set_time_limit(120s)
  (width, height) = each((280, 860), (390, 820), (700, 1000), (1366, 600))
  tab = open_tab("/?night=1")
  tab.resize(width, height)
  tab.set_frame_rate(4)

  // Each of these has something that goes or shrinks as the belt sets off.
  match each("blank notebook", "hint", "repeated belt") {
    "blank notebook" => {}
    "hint" => _ = take_hint(tab)
    else => {
      send(tab, "E")
      tab.press_in("Cat", "enter")
    }
  }

  tab.press("1")
  scroll_down(tab, to_the_foot)
  button = tab.bounding_box("Send the belt")
  expect button.y >= 0.0
  for key in ["s", "z", "s"] {
    tab.press(key)
    expect tab.bounding_box(css(".send")) == button
  }

  wait(2s)
  expect not tab.is_visible("Call it back") and tab.bounding_box("Hurry it along") == button
  wait(2s)
  expect tab.bounding_box("Send the belt") == button
}

test "the button stays put as a belt is called back, if the page was scrolled since it was sent" {
  tab = open_tab("/?night=1")
  tab.resize(390, 750)
  send(tab, "E")
  for key in ["2", "s"] { tab.press(key) }
  scroll_down(tab, to_the_foot)
  button = tab.bounding_box("Hurry it along")
  tab.press("z")
  expect tab.bounding_box("Send the belt") == button
}

test "no spare room is left at the foot of the page once it's been scrolled up" {
  tab = open_tab("/?night=1")
  tab.resize(390, 750)
  tab.press("1")
  scroll_down(tab, to_the_foot)
  for key in ["s", "s"] { tab.press(key) }
  scroll_down(tab, -to_the_foot)
  wait(100ms)
  length = tab.bounding_box(css(".page")).height
  tab.reload()
  expect tab.bounding_box(css(".page")).height == length
}

test "Hurry stays where it is as the button comes and goes, wherever the page is scrolled to" {
  set_time_limit(120s)
  (width, height) = each((320, 900), (390, 844), (700, 1000), (1280, 800))
  tab = open_tab("/?night=1")
  tab.resize(width, height)
  tab.set_frame_rate(10)
  if each(false, true) {
    _ = take_hint(tab)
    wait(1s)
  }

  tab.press("1")
  tab.scroll_by(css(".hand header"), 0.0, 2000.0)
  wait(1s)
  tab.press("s")
  (hurry, call_back) = (tab.bounding_box("Hurry it along"), tab.bounding_box("Call it back"))
  expect not tab.overflows_horizontally(css("html")) and not call_back.overlaps(hurry)
  wait(2s)
  expect not tab.is_visible("Call it back") and tab.bounding_box("Hurry it along") == hurry
}
