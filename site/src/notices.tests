// Notices, on screens that are short of room. Mouse, Bear and Fox are hidden on night 4.
import test_tabs { BrowserTab, css, open_tab, wait }
import ./screen { drawn, load, open_on_phone, score, scroll_down, send, set_off, take_hint, tap_at }

with test_tabs

const called_back = "Called back. That one was free."
const repeated = "That's the same as belt 1, so it's free."

// Loads CCEP, and scrolls just far enough to see "Send the belt".
fn ready_to_send(width: Int, height: Int) -> BrowserTab {
  tab = open_on_phone("/?night=4", width, height)
  tab.set_frame_rate(10)
  for key in ["4", "4", "1", "3"] { tab.press(key) }
  button = tab.bounding_box("Send the belt")
  scroll_down(tab, max((button.y + button.height).ceil() - F64(height), 0.0))
  tab
}

fn tap_and_pause(tab: BrowserTab, button: Str) {
  tap_at(tab, tab.bounding_box(button))
  wait(700ms)
}

fn newest_notice(tab: BrowserTab) -> Text {
  tab.texts(css("[aria-live] .toast:first-child > span")).join("")
}

test "on a phone on its side, a belt can be called back five times for free" {
  tab = ready_to_send(667, 375)
  for _ in 0..5 {
    for button in ["Send the belt", "Call it back"] { tap_and_pause(tab, button) }
    expect newest_notice(tab) == called_back and drawn(tab, ".belt") == "CCEP"
    expect tab.is_enabled("Send the belt") and score(tab) == "0 belts"
  }

  tab.reload()
  expect score(tab) == "0 belts"
}

test "on a short screen, a belt that was called back can be sent, and a repeated one hurried" {
  (width, height, calls_back) = each((844, 390, 1), (375, 553, 2))
  tab = ready_to_send(width, height)
  for _ in 0..calls_back {
    for button in ["Send the belt", "Call it back"] { tap_and_pause(tab, button) }
  }

  tap_and_pause(tab, "Send the belt")
  wait(3500ms)
  expect drawn(tab, ".belt") == "..E." and score(tab) == "1 belt"
  load(tab, "CCEP")
  tap_and_pause(tab, "Send the belt")
  expect newest_notice(tab) == repeated
  tap_at(tab, tab.bounding_box("Hurry it along"))
  expect drawn(tab, ".belt") == "..E." and tab.is_disabled("Send the belt")
  expect score(tab) == "1 belt"
}

fn expect_notices_clear_and_seen(tab: BrowserTab, window_height: Int) {
  notices = tab.bounding_boxes(css(".toast"))
  for button in tab.bounding_boxes(css(".kitchen button")) {
    expect not notices.any(notice => notice.overlaps(button))
  }

  newest = notices[0]
  expect 0.0 <= newest.y and newest.y + newest.height <= F64(window_height)
}

test "no notice covers a button in the kitchen, and the newest is seen, at any size and scroll" {
  set_time_limit(120s)
  (width, height) = each((320, 480), (375, 553), (568, 320), (667, 375), (844, 390), (1100, 500))
  tab = open_tab("/?night=4")
  tab.resize(width, height)
  send(tab, "E")

  // This leaves two notices, or else four, of which the newest three show.
  for _ in 0..2 { _ = take_hint(tab) }
  set_off(tab, "E")
  if each(false, true) {
    for key in ["z", "s"] { tab.press(key) }
  }

  scroll_down(tab, -2000.0)
  for _ in 0..18 {
    wait(40ms)
    expect_notices_clear_and_seen(tab, height)
    scroll_down(tab, 40.0)
  }

  expect tab.is_visible("Call it back") and newest_notice(tab) == repeated
}

test "a notice keeps clear of the kitchen as the window is resized" {
  tab = ready_to_send(375, 667)
  for key in ["s", "z"] { tab.press(key) }
  for (width, height) in [(667, 500), (375, 500), (375, 667)] {
    tab.resize(width, height)
    wait(200ms)
    expect_notices_clear_and_seen(tab, height)
  }
}

test "a notice that's in nobody's way is in the bottom right corner" {
  (width, height) = each((390, 844), (1366, 560))
  tab = open_tab("/?night=4")
  tab.resize(width, height)
  for key in ["1", "s", "z"] { tab.press(key) }
  wait(100ms)
  list = tab.bounding_box(css(".toasts"))
  expect (list.x + list.width).round() == F64(width - 16)
  expect (list.y + list.height).round() == F64(height - 16)
}
