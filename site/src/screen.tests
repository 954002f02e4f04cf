// Steps and questions that the page tests share.
import test_tabs { BoundingBox, BrowserTab, css, open_blank_tab }
import ./helpers { plates_of, spell }
import ./habits { Dish }

pub const refusal = "Another tab has changed this puzzle, so that move wasn't made."
pub const replay_note = "Replay: a win earns one star."

pub fn open_on_phone(address: Str, width: Int, height: Int) -> BrowserTab {
  tab = open_blank_tab()
  tab.add_touch_screen()
  tab.resize(width, height)
  tab.visit(address)
  tab
}

pub fn scroll_down(tab: BrowserTab, pixels: F64) { tab.scroll_by(css("body"), 0.0, pixels) }

// Taps whatever is now in the middle of this part of the window, without scrolling.
pub fn tap_at(tab: BrowserTab, box: BoundingBox) {
  body = tab.bounding_box(css("body"))
  tab.finger_down(css("body"), box.x + box.width / 2.0, box.y + box.height / 2.0 - body.y)
  tab.finger_up()
}

pub fn load(tab: BrowserTab, letters: Str) {
  for dish in plates_of(letters) { tab.click("Add {dish.label}") }
}

pub fn set_off(tab: BrowserTab, letters: Str) {
  load(tab, letters)
  tab.click("Send the belt")
}

// Sends the plates that are loaded, and hurries them by key, since the button does nothing at
// first.
pub fn send_loaded(tab: BrowserTab) {
  tab.click("Send the belt")
  tab.press("s")
}

pub fn send(tab: BrowserTab, letters: Str) {
  load(tab, letters)
  send_loaded(tab)
}

// Spells the plates and gaps that are drawn as this element's children.
pub fn drawn(tab: BrowserTab, parent: Str) -> Text {
  spell(List.filled_by(tab.count(css("{parent} > [data-dish]")), at => {
    name =
      tab.attribute(css("{parent} > :nth-child({at + 1})"), "data-dish") else panic("not a plate")
    Dish.from_name(name)
  }))
}

pub fn caption(tab: BrowserTab) -> Text { tab.texts(css(".caption")).join("") }

pub fn seated(tab: BrowserTab) -> List<Text> { tab.texts(css(".seat strong, .seat .unknown")) }

// This picks the cards by keyboard. A click could begin a drag, which needs the slower real
// browser.
pub fn answer(tab: BrowserTab, cards: [Str]) {
  for card in cards { tab.press_in(card, "enter") }
  tab.click("Lift the curtain")
}

// Puts a card in an empty seat, which is counted from one.
pub fn seat(tab: BrowserTab, card: Str, number: Int) {
  tab.press_in("Seat {number}, empty", "enter")
  tab.press_in(card, "enter")
}

pub fn score(tab: BrowserTab) -> Text { tab.texts(css(".score strong")).join("") }

// What the hint by the button says.
pub fn hint_shown(tab: BrowserTab) -> Text { tab.texts(css(".current-hint p")).join("") }

pub fn written_hints(tab: BrowserTab) -> List<Text> { tab.texts(css(".notebook .hint p")) }

pub fn take_hint(tab: BrowserTab) -> Text {
  tab.click("Hint (+1 belt)")
  hint_shown(tab)
}

pub fn give_up(tab: BrowserTab) {
  tab.click("Give up")
  tab.click("Show me")
}

pub fn start_over(tab: BrowserTab) {
  tab.click("Start over")
  tab.click("Replay")
}

// What the ending says, and how many stars it shows.
pub fn ending_of(tab: BrowserTab) -> (Text, Int) {
  (tab.texts(css(".ending h2, .ending p")).join(" "), tab.count(css(".ending .earned")))
}

// The stars that the menu shows for each night.
pub fn stars_in_menu(tab: BrowserTab) -> List<Int> {
  tab.click("Puzzles")
  stars = List.filled_by(10, at => tab.count(css(".nights a:nth-child({at + 1}) .earned")))
  tab.click("Close")
  stars
}
