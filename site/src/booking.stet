// Which puzzle is meant: one of the set nights, or a party that's dealt from a number.
import ./nights { nights }
import ./puzzle { Party, Puzzle, deal }

pub type NightNumber = Int where 1 <= it <= nights.size
pub type Booking = night(NightNumber) | walk_in(party: Party, number: Int)

// Reads an address's query, which is `night=4` or `party=five&deal=1234`.
pub fn from_query(night: Str, party: Str, number: Str) -> Booking? {
  if night.to_int() is some(asked) { return :night(try NightNumber.of(asked)) }
  :walk_in(try Party.from_name(party), try number.to_int())
}

pub fn Booking.address(self) -> Href {
  match self {
    :night(number) => "?night={number}"
    :walk_in(party, number) => "?party={party.name}&deal={number}"
  }
}

// The name that its progress is saved under.
pub fn Booking.key(self) -> Text {
  match self {
    :night(number) => "night {number}"
    :walk_in(party, number) => "{party.name} {number}"
  }
}

// No two puzzles are saved in the same place.
pub proof fn keys_differ(one: Booking, other: Booking) {
  claim (one.key() == other.key()) == (one == other)
}

pub fn Booking.puzzle(self) -> Puzzle {
  match self {
    :night(number) => nights[number - 1].puzzle
    :walk_in(party, number) => deal(party, number)
  }
}

pub fn Booking.title(self) -> Text {
  match self {
    :night(number) => "Night {number}: {nights[number - 1].title}"
    :walk_in(party, number) => "{party.label}, no. {number}"
  }
}

pub fn Booking.tip(self) -> Text {
  match self {
    :night(number) => nights[number - 1].tip
    :walk_in(_, _) => "Send this page's address to a friend, and they'll get the same diners."
  }
}
