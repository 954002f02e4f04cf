// The puzzle that's being played.
import ./game { Game }
import ./habits { Dish }
import ./nights { nights }

pub var game = Game(nights[3].puzzle)

pub fn send(plates: [Dish]) -> Size { @game.send(plates) }
