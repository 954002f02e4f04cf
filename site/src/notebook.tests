// The hidden diners here are Mouse, Bear and Fox, and the spare cards are Cat and Owl.
import test_tabs { BrowserTab, css, open_tab, wait }
import ./screen {
  answer, caption, drawn, give_up, score, seat, send, send_loaded, set_off, take_hint,
}

with test_tabs

fn meal(tab: BrowserTab, plate: Int) -> Text { tab.name_of(css(".meals > :nth-child({plate})")) }

test "each belt is written down, with how many seatings are left" {
  tab = open_tab("/?night=4")
  expect tab.is_visible("60 ways")
  send(tab, "C")
  send(tab, "SCCEC")
  expect tab.texts(css(".entry h3")) == ["Belt 2", "Belt 1"]
  expect drawn(tab, "#belt-2 .sent") == "SCCEC"
  expect drawn(tab, "#belt-2 .back") == "...E."
  expect tab.texts(css(".score")) == ["2 belts · par 2"]

  // Only the bear eats a lone cucumber. He has three seats, and the other two go in 4 × 3 ways.
  expect tab.texts(css("#belt-1 .suspects")) == ["36 seatings are left"]
}

test "a belt's result is held back until it has come round" {
  tab = open_tab("/?night=4")
  set_off(tab, "CCC")
  expect drawn(tab, "#belt-1 .back") == ""
  wait(4s)
  expect drawn(tab, "#belt-1 .back") == "..C"
}

test "the player's seating is compared with each belt, plate by plate" {
  tab = open_tab("/?night=4")
  send(tab, "CCC")
  for card in ["Owl", "Cat", "Fox"] { tab.click(card) }
  expect meal(tab, 1) == "Nobody takes the cucumber, but it was eaten"
  expect meal(tab, 3) == "Owl takes the cucumber, but it came back"
  expect tab.texts(css(".fit")) == ["✗ Yours differs"]
  tab.click("Bear")
  expect meal(tab, 1) == "Bear takes the cucumber"
  expect tab.count(css(".differs")) == 1 and tab.count(css(".differs [data-face=owl]")) == 1
  for button in ["Empty seat 1", "Mouse"] { tab.click(button) }
  expect tab.texts(css(".fit")) == ["✓ Yours matches"]
}

// The "Yours" row of the only entry, with a "!" after whatever is marked.
fn yours(tab: BrowserTab) -> Text {
  List
    .filled_by(tab.count(css(".meals > *")), at => {
      cell = ".meals > :nth-child({at + 1})"
      shown = if tab.count(css("{cell} [data-face]")) == 1 {
        tab.attribute(css("{cell} [data-face]"), "data-face") else panic("not a face")
      } else {
        drawn(tab, cell) + tab.texts(css(cell)).join("")
      }

      if tab.count(css("{cell}.differs")) == 1 { "{shown}!" } else { shown }
    })
    .join(" ")
}

test "while a seat is empty, only the cards before it are compared" {
  (cards, row, finding) = each(
    (["", ""], "", "Fill seat 1 to compare"),
    (["", "Owl"], "", "Fill seat 1 to compare"),
    (["Cat", ""], "cat C C ?", "No clash so far"),
    (["Owl", ""], "? C owl! ?", "✗ Yours differs"),
    (["Cat", "Fox"], "cat C C C!", "✗ Yours differs"),
    (["Cat", "Owl"], "cat C C owl", "✓ Yours matches"),
  )

  tab = open_tab("/?night=2")
  send(tab, "SCCC")
  expect drawn(tab, "#belt-1 .back") == ".CC."
  for at, card in cards {
    if card != "" { seat(tab, card, at + 1) }
  }

  expect yours(tab) == row and tab.is_visible("Yours") == (row != "")
  expect tab.texts(css(".entry footer > :last-child")) == [finding]
}

test "a card beyond an empty seat takes nothing, and each question mark names its own dish" {
  tab = open_tab("/?night=4")
  send(tab, "ESPCESPC")
  expect drawn(tab, "#belt-1 .back") == "...CE.P."
  seat(tab, "Mouse", 1)
  seat(tab, "Fox", 3)
  expect yours(tab) == "? mouse ? C E ? P ?"
  expect tab.texts(css(".fit")) == ["No clash so far"]
  expect meal(tab, 1) == "A later seat took the egg roll"
  expect meal(tab, 6) == "A later seat took the salmon"
}

test "a belt can be loaded again, and costs nothing unless it's changed" {
  tab = open_tab("/?night=4")
  send(tab, "CEP")
  tab.click("Load again: belt 1")
  expect drawn(tab, ".belt") == "CEP"
  send_loaded(tab)
  expect score(tab) == "1 belt"
  tab.click("Load again: belt 1")
  send(tab, "S")
  expect drawn(tab, "#belt-2 .sent") == "CEPS"
}

test "each belt's count takes in the belts before it" {
  // On night 2, the salmon shows that the cat is there, and the cucumbers that the owl is too.
  tab = open_tab("/?night=2")
  for belt in ["S", "CCC", "SCCC"] { send(tab, belt) }
  expect tab.texts(css(".suspects"))
    == ["Only 1 seating is left", "2 seatings are left", "4 seatings are left"]
}

test "once the curtain is up, the real diners take the place of the player's" {
  tab = open_tab("/?night=4")
  send(tab, "SC")
  tab.click("Cat")
  give_up(tab)
  expect [meal(tab, 1), meal(tab, 2)] == ["Mouse takes the salmon", "Bear takes the cucumber"]
  expect tab.texts(css(".seated strong")) == ["Fox", "Bear", "Mouse"]
  expect tab.texts(css(".seat-badge")) == ["Seat 3", "Seat 2", "Seat 1"]
  expect tab.texts(css(".ending h2, .ending p")) == ["You gave up after 1 belt.", "Par is 2."]
}

test "with several belts written down, the one that's asked for is the one that goes round" {
  tab = open_tab("/?night=4")
  for belt in ["CCC", "SEEPEC", "PCCES"] { send(tab, belt) }
  tab.click("Load again: belt 2")
  expect drawn(tab, ".belt") == "SEEPEC"
  send_loaded(tab)
  expect tab.is_visible("That's the same as belt 2, so it's free.")
  expect drawn(tab, ".belt") == "...PE." and tab.texts(css(".current h3")) == ["Belt 2"]
  give_up(tab)
  expect drawn(tab, ".belt") == "PCCES"
  tab.click("Watch belt 2")
  expect drawn(tab, ".belt") == "SEEPEC"
}

test "a rejection names the belt that disproves the seating, and no other" {
  tab = open_tab("/?night=4")
  send(tab, "S")
  answer(tab, ["Mouse", "Cat", "Fox"])
  expect tab.is_visible("Not quite. Your diners would leave belt 2 differently.")
  expect drawn(tab, ".belt") == "E"
  tab.click("Hurry it along")
  send(tab, "P")
  expect tab.texts(css(".fit")) == ["✓ Yours matches", "✗ Yours differs", "✓ Yours matches"]
  expect tab.texts(css(".advice")) == ["Belt 2 rules this seating out."]
  tab.click("Lift the curtain")
  expect tab.is_visible("Belt 2 already rules that seating out, so this try was free.")
  expect score(tab) == "4 belts"
}

test "the advice tells no more than the belts that have come back" {
  tab = open_tab("/?night=4")
  for card in ["Mouse", "Cat", "Fox"] { tab.press_in(card, "enter") }
  expect tab.texts(css(".advice")) == ["No belt rules this out yet. A wrong answer costs 2 belts."]
  set_off(tab, "E")
  expect tab.texts(css(".advice")) == ["Wait for the belt to come back."]
  wait(4s)
  expect tab.texts(css(".advice")) == ["Belt 1 rules this seating out."]
}

test "a belt is also told in words, in the order that it was sent" {
  tab = open_tab("/?night=1")
  send(tab, "SEPC")
  expect tab.name_of(css(".strip:has(.sent)")) == "Sent: salmon, egg roll, shrimp, cucumber"
  expect tab.name_of(css(".strip:has(.back)")) == "Back: salmon, egg roll, gap, cucumber"
  expect caption(tab).starts_with("1 plate was eaten.")
  send(tab, "SE")
  expect caption(tab).starts_with("Every plate came back.")
}

test "an entry's rows read from left to right, with each plate in its own column" {
  tab = open_tab("/?night=1")
  send(tab, "SEPC")
  tab.click("Cat")
  [sent, back, yours] = [".sent", ".back", ".meals"].map(row => {
    tab.bounding_boxes(css("{row} > *")).map(box => box.x)
  }) else never

  expect sent[0] < sent[1] < sent[2] < sent[3]
  expect back == sent and yours == sent
  expect [1, 2, 3, 4].map(at => drawn(tab, ".meals > :nth-child({at})")) == ["", "E", "P", "C"]
}

test "paid hints are written among the belts, newest first, and stay when the game ends" {
  tab = open_tab("/?night=2")
  _ = take_hint(tab)
  suggested = drawn(tab, ".current-hint .suggested")
  send(tab, "SCCC")
  _ = take_hint(tab)
  seat(tab, "Cat", 1)
  _ = take_hint(tab)
  send(tab, "E")
  seat(tab, "Owl", 2)
  expect take_hint(tab) == "Your seating is the only one left."

  written: List<Text> = [
    "Belt 2",
    "Seat 2 must be Owl.",
    "Seat 1 must be Cat.",
    "Belt 1",
    "Try this belt.",
  ]
  expect tab.texts(css(".entry h3, .notebook .hint p")) == written
  tab.click(css(".notebook .hint button"))
  expect suggested != "" and drawn(tab, ".belt") == suggested

  give_up(tab)
  expect tab.texts(css(".entry h3, .notebook .hint p")) == written
  expect drawn(tab, ".notebook .suggested") == suggested
  expect tab.count(css(".hint button, .current-hint .hint")) == 0
}

test "a belt that's suggested again after another was sent is still paid for only once" {
  tab = open_tab("/?night=2")
  _ = take_hint(tab)

  // None of these cards takes a lone cucumber, so it rules nothing out.
  send(tab, "C")
  expect take_hint(tab) == "Try this belt."
  expect tab.texts(css(".score strong, .entry h3, .notebook .hint p"))
    == ["2 belts", "Belt 1", "Try this belt."]
}
