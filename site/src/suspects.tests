test "every order of every choice of cards is a suspect, once" {
  seatings = all_seatings([:cat, :fox, :owl, :dog, :pig], 3)
  expect seatings.size == 5 * 4 * 3
  expect Set.of(seatings).size == seatings.size
  expect seatings.all(seating => Set.of(seating).size == 3)
}

test "a belt rules out the seatings that would have left something else" {
  var seatings = all_seatings([:cat, :fox, :owl], 2)
  narrow(edit seatings, [:egg, :salmon, :shrimp], [some(Dish.egg), none, none])
  expect seatings.map(seating => "{seating[0].name} {seating[1].name}")
    == ["cat fox", "owl cat", "owl fox"]
}
