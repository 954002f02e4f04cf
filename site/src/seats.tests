import test_tabs { css, open_tab }
import ./puzzle { Puzzle }
import ./screen { give_up, seated }
import ./storing { open_puzzle }

with test_tabs

test "cards fill the seats in turn, starting from the one that's chosen" {
  tab = open_tab("/?night=4")
  tab.click("Seat 2, empty")
  tab.click("Owl")
  tab.click("Cat")
  expect seated(tab) == ["?", "Owl", "Cat"]
  tab.click("Fox")
  expect seated(tab) == ["Fox", "Owl", "Cat"]
  expect tab.texts(css(".seat-badge")) == ["Seat 3", "Seat 1", "Seat 2"]
}

test "seated cards can be swapped, replaced and taken back" {
  tab = open_tab("/?night=4")
  for card in ["Cat", "Fox", "Owl", "Cat"] { tab.click(card) }
  expect seated(tab) == ["Owl", "Fox", "Cat"]
  tab.click("Bear")
  expect seated(tab) == ["Owl", "Fox", "Bear"]
  tab.click("Bear")
  tab.click("Empty seat 1")
  expect seated(tab) == ["?", "Fox", "?"]
}

test "a card is never both seated and crossed out" {
  tab = open_tab("/?night=4")
  tab.click("Cat")
  tab.click("Cross out Cat")
  expect seated(tab) == ["?", "?", "?"]
  expect tab.texts(css(".crossed-out strong")) == ["Cat"]
  tab.click("Cat")
  expect tab.count(css(".crossed-out")) == 0
}

test "each seat lies over the diner that it stands for" {
  tab = open_tab("/?night=4")
  seats = [1, 2, 3].map(seat => tab.bounding_box("Seat {seat}, empty"))
  give_up(tab)
  for at, diner in tab.bounding_boxes(css(".diner")) {
    expect seats.map(seat => seat.overlaps(diner)) == List.filled_by(3, seat => seat == at)
  }
}

// No proof can read English. If a wording has to change, see that `card_takes` still says the same.
test "each card has its own face and wording, in the hand and in a seat" {
  (habit, title, wording) = each(
    (Habit.cat, "Cat", "Takes every salmon."),
    (Habit.fox, "Fox", "Takes whatever follows an egg roll."),
    (Habit.bear, "Bear", "Takes two plates, rests for four, and repeats."),
    (Habit.owl, "Owl", "Takes every third plate."),
    (Habit.frog, "Frog", "Takes the first two cucumbers."),
    (Habit.panda, "Panda", "Takes any plate that matches the one before."),
    (Habit.mouse, "Mouse", "Takes the first salmon or shrimp, then is full."),
    (Habit.rabbit, "Rabbit", "Takes every egg roll except the first."),
    (Habit.dog, "Dog", "Skips the first plate, then takes all that match it."),
    (Habit.penguin, "Penguin", "Waits to see a cucumber, then takes every shrimp."),
    (Habit.monkey, "Monkey", "Takes any plate that arrives right behind a gap."),
    (Habit.pig, "Pig", "Takes the two plates after the first shrimp."),
  )

  tab = open_puzzle(Puzzle { hand: [habit], seating: [habit], par: 1 })
  tab.press_in(title, "enter")
  expect tab.texts(css(".rule")) == [wording, wording]
  expect tab.count(css("[data-face={habit.name}]")) == 2
}

test "on a narrow phone, a card's seat number isn't under its cross-out button" {
  tab = open_tab("/?night=10")
  tab.resize(320, 640)
  tab.click("Monkey")
  expect not tab.bounding_box(css(".seat-badge")).overlaps(tab.bounding_box("Cross out Monkey"))
}

// These are the widths at which each layout's cards are narrowest.
test "no card's name or seat number is under a cross-out button" {
  third = each(0..3)
  cards = Habit.all.filter(habit => Int(habit) % 3 == third)
  tab = open_puzzle(Puzzle { hand: cards, seating: cards, par: 4 })
  for habit in cards { tab.click(habit.title) }
  for width in [320, 601, 1041] {
    tab.resize(width, 800)
    buttons = tab.bounding_boxes(css(".cross-out"))
    for label in tab.bounding_boxes(css(".habit strong, .seat-badge")) {
      expect not buttons.any(button => button.overlaps(label))
    }
  }
}
