// The puzzle that's being played.
import ./game { Game, Verdict }
import ./guess { Guess }
import ./habits { Dish, Habit }
import ./nights { nights }

pub var game = Game(nights[3].puzzle)
pub var guess = Guess(nights[3].puzzle.seating.size)
pub live is_playing = @game.outcome == :playing

pub fn send(plates: [Dish]) -> Size { @game.send(plates) }
pub fn judge() -> Verdict { @game.judge(@guess.seating()) }
pub fn give_up() { @game.give_up() }

pub fn point_at(seat: Size) { @guess.point_at(seat) }
pub fn pick(habit: Habit) { @guess.pick(habit) }
pub fn unseat(habit: Habit) { @guess.unseat(habit) }
pub fn toggle_crossed_out(habit: Habit) { @guess.toggle_crossed_out(habit) }
