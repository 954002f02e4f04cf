// Steps and questions that the page tests share.
import test_tabs { BrowserTab, css, wait }
import ./helpers { plates_of, spell }
import ./habits { Dish }

pub fn load(tab: BrowserTab, letters: Str) {
  for dish in plates_of(letters) { tab.click("Add {dish.label}") }
}

pub fn send(tab: BrowserTab, letters: Str) {
  load(tab, letters)
  tab.click("Send the belt")
  tab.click("Hurry it along")
}

// Spells the plates and gaps that are drawn as this element's children.
pub fn drawn(tab: BrowserTab, parent: Str) -> Text {
  spell(List.filled_by(tab.count(css("{parent} > [data-dish]")), at => {
    name =
      tab.attribute(css("{parent} > :nth-child({at + 1})"), "data-dish") else panic("not a plate")
    Dish.from_name(name)
  }))
}

pub fn caption(tab: BrowserTab) -> Text { tab.texts(css(".caption")).join("") }

pub fn seated(tab: BrowserTab) -> List<Text> { tab.texts(css(".seat strong, .seat .unknown")) }

// This picks the cards by keyboard. A click could begin a drag, which needs the slower real
// browser.
pub fn answer(tab: BrowserTab, cards: [Str]) {
  for card in cards { tab.press_in(card, "enter") }
  tab.click("Lift the curtain")
}
