// A tab that's behind the save, since it was frozen or was asking a question while another played.
// Fox is hidden on night 1, and Cat and Owl on night 2.
import test_tabs { BrowserTab, css, open_tab, wait }
import ./booking { Booking }
import ./helpers { plates_of }
import ./progress { Sheet }
import ./screen {
  answer, drawn, ending_of, give_up, hint_shown, load, refusal, replay_note, score, seat, seated,
  send, set_off, stars_in_menu, start_over, take_hint, written_hints,
}
import ./storing { copy_save, current_save, edit_save, open_save, replace_save, save_of_night_1 }

with test_tabs

type History = fresh | one_belt | another_belt | one_hint | given_up | solved

// The first night, where the fox is hidden and the player has seated the cat.
fn sheet_after(history: History) -> Sheet {
  var night = Sheet(Booking.night(1).puzzle())
  night.guess.pick(:cat)
  match history {
    :fresh => {}
    :one_belt => _ = night.game.send(plates_of("S"))
    :another_belt => _ = night.game.send(plates_of("C"))
    :one_hint => _ = night.game.ask(night.guess)
    :given_up => night.game.give_up()
    :solved => _ = night.game.judge([:fox])
  }

  night
}

fn save_after(history: History) -> Text { save_of_night_1(sheet_after(history)) }

// Opens a game, and takes the steps that lead up to this button.
fn open_before(button: Str, history: History) -> BrowserTab {
  tab = open_save(save_after(history), "/?night=1")
  match button {
    "Send the belt" => load(tab, "S")
    "Show me" => tab.click("Give up")
    "Replay" => tab.click("Start over")
    else => {}
  }

  tab
}

test "a move changes the game that the player chose it for, and no other" {
  (seen, button) = each(
    (History.another_belt, "Send the belt"),
    (History.another_belt, "Lift the curtain"),
    (History.another_belt, "Hint (+1 belt)"),
    (History.one_belt, "Show me"),
    (History.given_up, "Replay"),
  )

  newest = each(History.all)
  tab = open_before(button, seen)
  replace_save(tab, save_after(newest), is_heard: false)
  tab.click(button)
  expect tab.is_visible(refusal) == (newest != seen)
  if button == "Send the belt" { wait(1600ms) }
  expect (current_save(tab) != save_after(newest)) == (newest == seen)
}

test "a yes is about the game that was on the screen when the question was asked" {
  (seen, button) = each((History.one_belt, "Show me"), (History.given_up, "Replay"))
  tab = open_before(button, seen)
  replace_save(tab, save_after(:another_belt))
  tab.click(button)
  expect current_save(tab) == save_after(:another_belt)
}

test "a belt that's refused stays loaded, and goes once the tab has caught up" {
  tab = open_before("Send the belt", :fresh)
  replace_save(tab, save_after(:another_belt), is_heard: false)
  tab.click("Send the belt")
  expect score(tab) == "1 belt"
  tab.click("Send the belt")
  wait(1600ms)
  expect drawn(tab, "#belt-2 .sent") == "S"
}

test "a tab that missed the end of a puzzle catches up, and doesn't play on" {
  tab = open_tab("/?night=1")
  tab.press_in("Fox", "enter")
  load(tab, "ES")
  edit_save(tab, `"playing"`, `"given_up"`, is_heard: false)
  tab.click(each("Send the belt", "Lift the curtain"))
  expect tab.texts(css(".ending h2")) == ["You gave up after 0 belts."]
}

test "the seating that's judged is the one that the player sees" {
  tab = open_tab("/?night=1")
  tab.press_in("Fox", "enter")
  edit_save(tab, `"seats":["fox"]`, each(`"seats":[null]`, `"seats":["cat"]`), is_heard: false)
  tab.click("Lift the curtain")
  expect tab.texts(css(".ending h2")) == ["Solved in 0 belts!"]
}

test "a tab that missed a fresh start isn't charged for a try that it shows to be free" {
  tab = open_tab("/?night=1")
  tab.press_in("Cat", "enter")
  send(tab, "S")
  expect tab.is_visible("Belt 1 rules this seating out.")
  edit_save(tab, `[{"plates":["salmon"],"returned":["salmon"]}]`, `[]`, is_heard: false)
  tab.click("Lift the curtain")
  expect score(tab) == "0 belts"
}

test "a belt is written after another tab's moves, whether or not its tab heard of them" {
  is_heard = each(true, false)
  one = open_tab("/?night=2")
  other = open_tab("/?night=2", browser: if is_heard { "tab" } else { "other" })
  set_off(one, "SCCC")
  send(other, "E")
  _ = take_hint(other)
  if not is_heard { copy_save(other, one, is_heard: false) }
  wait(4s)
  expect score(one) == "3 belts" and not one.is_visible(refusal)
  expect drawn(one, ".belt") == ".CC." and drawn(one, "#belt-2 .back") == ".CC."
}

test "a belt isn't written in a replay that began after it was sent" {
  (one, other) = (open_tab("/?night=2"), open_tab("/?night=2", browser: "other"))
  set_off(one, "SCCC")
  give_up(other)
  start_over(other)
  copy_save(other, one, is_heard: false)
  wait(4s)
  expect one.is_visible(refusal) and score(one) == "0 belts"
  expect drawn(one, ".belt") == "SCCC" and one.is_enabled("Send the belt")
}

test "a tab that missed a hint's save isn't charged for it again, or shown another" {
  (one, other) = (open_tab("/?night=2"), open_tab("/?night=2", browser: "frozen"))
  send(one, "SCCC")
  copy_save(one, other)
  if each(false, true) { seat(other, "Fox", 1) }
  _ = take_hint(one)
  copy_save(one, other, is_heard: false)
  expect score(other) == "1 belt"

  expect take_hint(other) == "" and other.is_visible(refusal)
  expect written_hints(other) == ["Seat 1 must be Cat."] and score(other) == "2 belts"
}

test "a hint is about the cards that the player sees" {
  tab = open_tab("/?night=1")
  send(tab, "ECS")
  seat(tab, "Cat", 1)
  edit_save(tab, `"seats":["cat"]`, `"seats":["fox"]`, is_heard: false)
  expect take_hint(tab) == "Cat can't be in seat 1."
}

test "a seating isn't approved by the button once a tab finds that another has changed it" {
  tab = open_tab("/?night=1")
  send(tab, "ECS")
  seat(tab, "Fox", 1)
  edit_save(tab, `"seats":["fox"]`, `"seats":["cat"]`, is_heard: false)
  _ = take_hint(tab)
  expect tab.is_visible("Seat 1, Cat") and hint_shown(tab) == ""
}

test "a tab that missed a whole game can't take the replay for a first game" {
  (first_wins, stars) = each((false, 1), (true, 3))
  (one, other) = (open_tab("/?night=2"), open_tab("/?night=2", browser: "frozen"))
  if first_wins { answer(one, ["Cat", "Owl"]) } else { give_up(one) }
  start_over(one)
  copy_save(one, other, is_heard: false)

  expect not other.is_visible(replay_note)
  other.press_in("Cat", "enter")
  expect seated(other) == ["?", "?"] and other.is_visible(replay_note)
  answer(other, ["Cat", "Owl"])
  expect ending_of(other) == ("Solved on a replay in 0 belts. Par is 2.", stars)
  expect stars_in_menu(other)[1] == stars
}

test "a tab that missed a win doesn't undo it by playing another night" {
  (one, other) = (open_tab("/?night=1"), open_tab("/?night=2", browser: "frozen"))
  answer(one, ["Fox"])
  start_over(one)
  copy_save(one, other, is_heard: false)
  answer(other, ["Cat", "Owl"])
  other.reload()
  expect stars_in_menu(other)[..2] == [3, 3]
}

test "a repeated belt is refused, and loaded again, if the round that it repeats is erased" {
  (one, other) = (open_tab("/?night=2"), open_tab("/?night=2", browser: "other"))
  send(one, "SCCC")
  set_off(one, "SCCC")
  give_up(other)
  start_over(other)
  copy_save(other, one)
  expect one.is_visible(refusal) and score(one) == "0 belts"
  expect drawn(one, ".belt") == "SCCC" and one.is_enabled("Send the belt")
}
