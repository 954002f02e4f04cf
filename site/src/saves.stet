// Reading saved progress, which may be damaged or from another release.
import json { Json }
import ./guess { Guess }
import ./progress { Progress, Sheet }

pub fn read_progress(text: Str) -> Progress? {
  claim if result is some(progress) {
    every _, sheet in progress.sheets { sheet.guess_fits() }
  }

  // A save that's sound loses nothing.
  claim if json.try_decode<Progress>(text) is some(whole) {
    result is some(progress) and every key, sheet in whole.sheets {
      not sheet.guess_fits() or progress.sheets.get(key) == sheet
    }
  }

  found = json.try_decode<Progress>(text) else try salvage(text)
  var progress = Progress {}
  for key, sheet in found.sheets { progress.sheets[key] = mended(sheet) }

  progress
}

// A guess that doesn't fit is cleared, which costs the player no belts or stars.
fn mended(sheet: Sheet) -> Sheet {
  claim result.guess_fits() and result.game == sheet.game
  claim if sheet.guess_fits() { result == sheet }

  if sheet.guess_fits() { return sheet }
  Sheet { ..sheet, guess: Guess(sheet.game.puzzle.seating.size) }
}

data Unread { sheets: Map<Text, json.RawJson> }
Unread is Json

// Reads each sheet by itself, so that one that can't be read costs only its own puzzle.
fn salvage(text: Str) -> Progress? {
  unread = try json.try_decode<Unread>(text)
  var progress = Progress {}
  for key, raw in unread.sheets {
    if json.try_decode<Sheet>(raw.text()) is some(sheet) { progress.sheets[key] = sheet }
  }

  progress
}
