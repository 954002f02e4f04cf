import ./helpers { plates_of }

test "the same diners in another order are told apart by a shortest belt" {
  expect telling_belt([:cat, :fox], [:fox, :cat]) == plates_of("ESE")
}

test "a difference that only a long belt shows is found" {
  // The bear eats the first two plates. Only then do the two owls begin to count.
  expect telling_belt([:bear, :owl], [:bear, :owl, :owl])?.size == 6
  expect telling_belt([:owl, :owl, :owl], [:owl, :owl, :owl, :owl])?.size == 7
}

test "diners who never get in each other's way can sit in either order" {
  expect telling_belt([:cat, :frog], [:frog, :cat]) is none
}
