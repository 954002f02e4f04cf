import json
import test_tabs { BrowserTab, css, open_blank_tab }
import ./booking { Booking }
import ./helpers { plates_of }
import ./progress { Sheet }
import ./screen { storage_key }

with test_tabs

const started: List<Booking> = [:night(1), :night(2), :walk_in(:three, 1)]

// The saved text of a puzzle that was solved with one belt.
fn solved(booking: Booking) -> Text {
  puzzle = booking.puzzle()
  var sheet = Sheet(puzzle)
  _ = sheet.game.send(plates_of("ES"))
  for seat, habit in puzzle.seating { sheet.guess.place(habit, seat) }
  _ = sheet.game.judge(puzzle.seating)
  json.encode(sheet)
}

fn open_save(sheets: [Text], address: Str) -> BrowserTab {
  members = List.filled_by(sheets.size, at => "{json.quote(started[at].key())}:{sheets[at]}")
  tab = open_blank_tab()
  tab.store(:local, storage_key, `{"sheets":{` + members.join(",") + `}}`)
  tab.visit(address)
  tab
}

// A word that this release doesn't know, in place of any name or value, or no sheet at all.
type Damage = strange_word(u8) | number(Int) | text(Text) | nothing

fn damaged(sheet: Str, damage: Damage) -> Text {
  match damage {
    :strange_word(which) => {
      var parts = sheet.split('"').list().map(part => Text(part))
      parts[1 + 2 * (which % (parts.size / 2))] = "walrus"
      parts.join(`"`)
    }
    :number(number) => "{number}"
    :text(text) => json.quote(text)
    :nothing => "null"
  }
}

test "whatever is wrong with one puzzle's save, the others outlast the next move" (damage: Damage) {
  victim = each(0..3)
  var sheets = started.map(booking => solved(booking))
  sheets[victim] = damaged(sheets[victim], damage)
  tab = open_save(sheets, "/?night=3")
  tab.click("Cross out Cat")
  saved = tab.stored(:local, storage_key) else panic("nothing was saved")
  expect saved.contains(`"night 3"`)
  for at, sheet in sheets { expect at == victim or saved.contains(sheet) }
}
