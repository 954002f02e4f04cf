import test_tabs { BrowserTab, wait }
import ./helpers { plates_of }
import ./screen { drawn, load, refusal, score }
import ./storing { current_save, open_save, replace_save, save_of_night_1 }

with test_tabs

type History = fresh | one_belt | another_belt | one_hint | given_up | solved

// The first night, where the fox is hidden and the player has seated the cat.
fn sheet_after(history: History) -> Sheet {
  var night = Sheet(Booking.night(1).puzzle())
  night.guess.pick(:cat)
  match history {
    :fresh => {}
    :one_belt => _ = night.game.send(plates_of("S"))
    :another_belt => _ = night.game.send(plates_of("C"))
    :one_hint => _ = night.game.ask(night.guess)
    :given_up => night.game.give_up()
    :solved => _ = night.game.judge([:fox])
  }

  night
}

fn save_after(history: History) -> Text { save_of_night_1(sheet_after(history)) }

// Opens a game, and takes the steps that lead up to this button.
fn open_before(button: Str, history: History) -> BrowserTab {
  tab = open_save(save_after(history), "/?night=1")
  match button {
    "Send the belt" => load(tab, "S")
    "Show me" => tab.click("Give up")
    "Replay" => tab.click("Start over")
    else => {}
  }

  tab
}

test "a move changes the game that the player chose it for, and no other" {
  (seen, button) = each(
    (History.another_belt, "Send the belt"),
    (History.another_belt, "Lift the curtain"),
    (History.another_belt, "Hint (+1 belt)"),
    (History.one_belt, "Show me"),
    (History.given_up, "Replay"),
  )

  newest = each(History.all)
  tab = open_before(button, seen)
  replace_save(tab, save_after(newest), is_heard: false)
  tab.click(button)
  expect tab.is_visible(refusal) == (newest != seen)
  if button == "Send the belt" { wait(1600ms) }
  expect (current_save(tab) != save_after(newest)) == (newest == seen)
}

test "a yes is about the game that was on the screen when the question was asked" {
  (seen, button) = each((History.one_belt, "Show me"), (History.given_up, "Replay"))
  tab = open_before(button, seen)
  replace_save(tab, save_after(:another_belt))
  tab.click(button)
  expect current_save(tab) == save_after(:another_belt)
}

test "a belt that's refused stays loaded, and goes once the tab has caught up" {
  tab = open_before("Send the belt", :fresh)
  replace_save(tab, save_after(:another_belt), is_heard: false)
  tab.click("Send the belt")
  expect score(tab) == "1 belt"
  tab.click("Send the belt")
  wait(1600ms)
  expect drawn(tab, "#belt-2 .sent") == "S"
}
