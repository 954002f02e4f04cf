import ./helpers { plates_of, spell }

fn back(seating: [Habit], letters: Str) -> Text { spell(serve(seating, plates_of(letters))) }

test "each diner does what their card says" {
  expect back([:cat], "SESSPC") == ".E..PC"
  expect back([:fox], "SEPCEESC") == "SE.CE..C"
  expect back([:bear], "ESPCESPC") == "..PCES.."
  expect back([:owl], "ESPCESPC") == "ES.CE.PC"
  expect back([:frog], "ECSCCC") == "E.S.CC"
  expect back([:panda], "EEESESS") == "E..SES."
  expect back([:mouse], "ECPSP") == "EC.SP"
  expect back([:mouse], "SP") == ".P"
  expect back([:rabbit], "SEECE") == "SE.C."
  expect back([:dog], "PSPPSE") == "PS..SE"
  expect back([:penguin], "PCSPEP") == "PCS.E."
  expect back([:monkey], "ESPC") == "ESPC"
  expect back([:pig], "EPPSCPE") == "EP..CPE"
}

test "upstream diners change what the others see" {
  expect back([:cat, :fox], "ESC") == "E.."
  expect back([:fox, :cat], "ESC") == "E.C"
  expect back([:cat, :owl], "ESCP") == "E.C."
}

test "the monkey notices other diners' gaps, but not its own" {
  expect back([:cat, :monkey], "SECSSPE") == "..C...E"
}

test "a plate that two diners want goes to the one upstream" {
  plates = plates_of("ESS")
  expect List.filled_by(3, at => eater([:fox, :cat], plates, at)) == [none, some(0), some(1)]
}

// This reads the cards a second way, from all the plates that a diner has seen so far.
fn model_wants(habit: Habit, earlier: [Dish?], dish: Dish) -> Bool {
  seen = earlier.filter_map(place => place)
  match habit {
    :cat => dish == :salmon
    :fox => seen.last() == Dish.egg
    :bear => seen.size is 0 | 1 | 6 | 7
    :owl => seen.size is 2 | 5
    :frog => dish == :cucumber and seen.count(other => other == :cucumber) < 2
    :panda => seen.last() == dish
    :mouse => (dish is :salmon | :shrimp) and not seen.has(:salmon) and not seen.has(:shrimp)
    :rabbit => dish == :egg and seen.has(:egg)
    :dog => seen.first() == dish
    :penguin => dish == :shrimp and seen.has(:cucumber)
    :monkey => earlier.size > 0 and earlier[earlier.size - 1] is none
    :pig => seen.find(:shrimp) is some(at) and seen.size - at <= 2
  }
}

test "serving matches a model that moves one plate at a time" (
  seating: List<Habit>,
  dishes: List<Dish>,
) {
  plates = dishes[..min(dishes.size, belt_length)]
  returned = serve(seating, plates)
  var histories = List.filled(seating.size, Row())
  for at, dish in plates {
    var place: Dish? = dish, eaten_by: Size? = none
    for seat, habit in seating {
      is_eaten = place is not none and model_wants(habit, histories[seat], dish)
      histories[seat].push(place)
      if is_eaten {
        place = none
        eaten_by = seat
      }
    }

    expect returned[at] == place
    expect eater(seating, plates, at) == eaten_by
  }
}
