import json
import test_tabs { css, open_tab }
import ./booking { Booking }
import ./game { Note, Round }
import ./helpers { plates_of }
import ./hint { Hint }
import ./progress { Sheet }
import ./screen {
  answer, drawn, ending_of, score, seated, send, stars_in_menu, start_over, take_hint,
}
import ./storing { edit_save, open_save, replace_save, save_of, storage_key }

const first_release_save: [u8] = embed "first_release_save.json"
const save_before_replays: [u8] = embed "save_before_replays.json"

const started: List<Booking> = [:night(1), :night(2), :walk_in(:three, 1)]

// The saved text of a puzzle that was solved with one belt.
fn solved(booking: Booking) -> Text {
  puzzle = booking.puzzle()
  var sheet = Sheet(puzzle)
  _ = sheet.game.send(plates_of("ES"))
  for seat, habit in puzzle.seating { sheet.guess.place(habit, seat) }
  _ = sheet.game.judge(puzzle.seating)
  json.encode(sheet)
}

// A save with these sheets for the first few puzzles in `started`.
fn save_of_started(sheets: [Text]) -> Text {
  save_of(List.filled_by(sheets.size, at => (started[at], sheets[at])))
}

// A word that this release doesn't know, in place of any name or value, or no sheet at all.
type Damage = strange_word(u8) | number(Int) | text(Text) | nothing

fn damaged(sheet: Str, damage: Damage) -> Text {
  match damage {
    :strange_word(which) => {
      var parts = sheet.split('"').list().map(part => Text(part))
      parts[1 + 2 * (which % (parts.size / 2))] = "walrus"
      parts.join(`"`)
    }
    :number(number) => "{number}"
    :text(text) => json.quote(text)
    :nothing => "null"
  }
}

test "whatever is wrong with one puzzle's save, the others are read as they were" (damage: Damage) {
  victim = each(0..3)
  var sheets = started.map(booking => solved(booking))
  sheets[victim] = damaged(sheets[victim], damage)
  progress = read_progress(save_of_started(sheets)) else panic("nothing was read")
  for at, booking in started {
    expect at == victim
      or (progress.sheet(booking) is some(sheet) and json.encode(sheet) == sheets[at])
  }
}

test "a save that's cut short loses every puzzle" with test_tabs {
  save = save_of_started([solved(:night(1)), solved(:night(2))])
  (size, stars) = each((save.size, 3), (save.size - 10, 0))
  expect stars_in_menu(open_save(save.first_bytes(size), "/"))[..2] == [stars, stars]
}

test "the next moves keep what could be read, and set the rest aside" with test_tabs {
  tab = open_save(
    save_of_started([solved(:night(1)).replace("bear", "walrus"), solved(:night(2))]),
    "/?night=3",
  )
  for card in ["Cat", "Fox"] { tab.click("Cross out {card}") }
  expect tab.stored(:local, "{storage_key}.replaced") is some(text) and text.contains("walrus")
  tab.visit("/?night=2")
  expect tab.is_visible("Solved in 1 belt!")
}

test "a puzzle whose save has lost a seat can still be won" with test_tabs {
  tab = open_tab("/?night=2")
  send(tab, "ES")
  edit_save(tab, `"seats":[null,null]`, `"seats":[null]`)
  answer(tab, ["Cat", "Owl"])
  expect tab.is_visible("Solved in 1 belt!")
}

test "the page opens when a saved par is absurd" with test_tabs {
  tab = open_save(
    save_of_started([solved(:night(1)).replace(`"par":1`, `"par":` + "{Int.min_value()}")]),
    "/",
  )
  expect tab.is_visible("Night 2: Who Sat First?")
}

test "a replay whose save has lost a seat is still a replay, with its stars" with test_tabs {
  tab = open_save(save_of_started([solved(:night(1)), solved(:night(2))]), "/?night=2")
  start_over(tab)
  edit_save(tab, `"seats":[null,null]`, `"seats":[null]`)
  expect tab.is_visible("Replay: a win earns one star.") and stars_in_menu(tab)[1] == 3
}

test "a replay that can't be read starts afresh as a first game, with no notice" with test_tabs {
  tab = open_save(save_of_started([solved(:night(1)), solved(:night(2))]), "/?night=1")
  start_over(tab)
  edit_save(tab, `"earlier_stars":3`, each(`"earlier_stars":4`, `"earlier_stars":-1`))
  tab.reload()
  expect tab.screen() == open_tab("/?night=1", browser: "unused").screen()
  answer(tab, ["Fox"])
  expect tab.is_visible("Solved in 0 belts!") and stars_in_menu(tab)[..2] == [3, 3]
}

test "a saved hint that's false, free, repeated or out of place isn't believed" with test_tabs {
  tab = open_tab("/?night=2")
  send(tab, "SCCC")
  _ = take_hint(tab)
  note = json.encode(Note { hint: :in_seat(:cat, 0), belts_before: 1 })
  edit_save(
    tab,
    note,
    each(
      json.encode(Note { hint: :in_seat(:fox, 0), belts_before: 1 }),
      json.encode(Note { hint: :in_seat(:cat, 0), belts_before: 2 }),
      note.replace(json.encode(Hint.in_seat(:cat, 0)), json.encode(Hint.only_one_left)),
      "{note},{note}",
    ),
  )

  expect tab.count(css(".hint")) == 0 and score(tab) == "0 belts"
}

test "a saved belt that the diners couldn't have left isn't believed" with test_tabs {
  tab = open_tab("/")
  send(tab, "ES")
  edit_save(tab, `["egg",null]`, `[null,null]`)
  tab.reload()
  expect score(tab) == "0 belts"
}

test "a saved belt is read only if it has one to eight plates" {
  size = each(0, 1, 8, 9)
  row = json.encode(List.filled(size, "shrimp"))
  round = `{"plates":` + row + `,"returned":` + row + `}`
  expect (json.try_decode<Round>(round) is not none) == (size is 1 | 8)
}

test "a night keeps its stars when another night's save can't be read" with test_tabs {
  tab = open_tab("/?night=1")
  answer(tab, ["Fox"])
  tab.click("Next night")
  send(tab, "ES")
  edit_save(tab, `["egg",null]`, `[null,null]`, is_heard: false)
  tab.reload()
  expect stars_in_menu(tab) == [3, 0, 0, 0, 0, 0, 0, 0, 0, 0]
}

// The layout is checked against saved/, but that doesn't know the keys that the sheets go under.
test "progress that the first release saved still opens" with test_tabs {
  tab = open_tab("/")
  replace_save(tab, first_release_save.utf8_lossy())
  expect stars_in_menu(tab) == [2, 0, 0, 0, 0, 0, 0, 0, 0, 0]
  expect tab.is_visible("Disproves Cat. Counts as 2 belts.")
  tab.visit("/?party=three&deal=1")
  expect drawn(tab, "#belt-1 .back") == "E..C"
  expect seated(tab) == ["Panda", "?", "?"]
  expect tab.texts(css(".crossed-out strong")) == ["Frog"]
  expect tab.count(css(".hint")) == 0 and score(tab) == "1 belt"
}

test "each game in a save from before replays is a first game" with test_tabs {
  tab = open_save(save_before_replays.utf8_lossy(), "/?night=3")
  expect stars_in_menu(tab)[..3] == [3, 0, 0]
  answer(tab, ["Frog", "Panda"])
  expect ending_of(tab) == ("Solved in 1 belt! Par is 2.", 3)
  tab.visit("/?night=2")
  start_over(tab)
  answer(tab, ["Cat", "Owl"])
  expect stars_in_menu(tab)[..3] == [3, 1, 3]
}
