// Steps that the page tests share, for putting a save in the browser or changing the one there.
import json
import test_tabs { BrowserTab, open_blank_tab }
import ./booking { Booking }
import ./progress { Sheet }
import ./puzzle { Puzzle }

pub const storage_key = "diners-behind-the-curtain"

// The text of a save. Each puzzle's sheet is given as text, so that a test can damage it.
pub fn save_of(sheets: [(Booking, Text)]) -> Text {
  members = sheets.map(((booking, sheet)) => "{json.quote(booking.key())}:{sheet}")
  `{"sheets":{` + members.join(",") + `}}`
}

pub fn save_of_night_1(sheet: Sheet) -> Text { save_of([(Booking.night(1), json.encode(sheet))]) }

pub fn open_save(save: Str, address: Str, browser: Str = "tab") -> BrowserTab {
  tab = open_blank_tab(browser: browser)
  tab.store(:local, storage_key, save)
  tab.visit(address)
  tab
}

// Opens the page on a puzzle of the test's own, which is saved in the first night's place.
pub fn open_puzzle(puzzle: Puzzle, browser: Str = "tab") -> BrowserTab {
  open_save(save_of_night_1(Sheet(puzzle)), "/?night=1", browser: browser)
}

pub fn current_save(tab: BrowserTab) -> Text {
  tab.stored(:local, storage_key) else panic("nothing was saved")
}

// Saves as another tab would. A tab that's frozen in the background doesn't hear of that.
pub fn replace_save(tab: BrowserTab, save: Str, is_heard: Bool = true) {
  tab.store(:local, storage_key, save, is_heard: is_heard)
}

pub fn edit_save(tab: BrowserTab, from: Str, to: Str, is_heard: Bool = true) {
  save = current_save(tab)
  expect save.contains(from)
  replace_save(tab, save.replace(from, to), is_heard: is_heard)
}

// Tabs in one browser hear all of each other's saves. So a tab that's to miss one is opened in a
// browser of its own, and given the save by this.
pub fn copy_save(from: BrowserTab, to: BrowserTab, is_heard: Bool = true) {
  replace_save(to, current_save(from), is_heard: is_heard)
}
