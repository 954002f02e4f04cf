import test_tabs { css, open_tab }
import ./screen { give_up }

test "each booking's address opens that booking" with test_tabs {
  booking = each(
    Booking.night(2),
    Booking.night(10),
    Booking.walk_in(:three, 0),
    Booking.walk_in(:four, -7),
    Booking.walk_in(:five, 99_999),
  )

  expect open_tab("/{booking.address()}").texts(css(".booking h2")) == [booking.title()]
}

// The page deals in JavaScript, and the other tests of the dealer run as native code.
test "an address that was shared opens the diners that its number deals" with test_tabs {
  (party, number) = each((Party.four, 1234), (Party.five, 1), (Party.three, Int.max_value()))
  tab = open_tab("/?party={party.name}&deal={number}")
  expect tab.texts(css(".booking h2")) == ["Party of {party.name}, no. {number}"]
  puzzle = deal(party, number)
  expect tab.texts(css(".habit strong")) == puzzle.hand.map(habit => Text(habit.title))
  give_up(tab)
  expect tab.texts(css(".diner text")) == puzzle.seating.map(habit => Text(habit.title))
}
