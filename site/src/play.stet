// The puzzle that's being played.
import ./game { Game }
import ./guess { Guess }
import ./habits { Dish, Habit }
import ./nights { nights }

pub var game = Game(nights[3].puzzle)
pub var guess = Guess(nights[3].puzzle.seating.size)

pub fn send(plates: [Dish]) -> Size { @game.send(plates) }

pub fn point_at(seat: Size) { @guess.point_at(seat) }
pub fn pick(habit: Habit) { @guess.pick(habit) }
pub fn unseat(habit: Habit) { @guess.unseat(habit) }
pub fn toggle_crossed_out(habit: Habit) { @guess.toggle_crossed_out(habit) }
