// A game's score, and the stars that it earns.
part of game

// A wrong seating earns a belt of evidence. If that cost only one, guessing would beat cooking.
pub const wrong_seating_cost = 2

// Every belt and paid hint counts, and a belt that disproves a seating counts again.
pub spec fn Game.score(self) -> Int {
  @rounds.size + @rounds.count(round => round.refutes is not none) + @notes.size
}

// The score, in which lower is better.
pub fn Game.belts_used(self) -> Int {
  claim result == @score()

  @rounds.sum(round => if round.refutes is none { 1 } else { wrong_seating_cost }) + @notes.size
}

// What this game has earned by itself.
fn Game.stars(self) -> StarCount {
  claim never panics

  spec is_won = @outcome == :solved
  spec won_first_game = is_won and @earlier_stars is none
  claim 0 <= result <= 3 and (result >= 1) == is_won
  claim (result >= 2) == (won_first_game and @score() <= @puzzle.par + 2)
  claim (result == 3) == (won_first_game and @score() <= @puzzle.par)

  if @outcome != :solved { return 0 }
  if @is_replay() { return 1 }
  belts = @belts_used()
  if belts <= @puzzle.par { 3 } else if belts - 2 <= @puzzle.par { 2 } else { 1 }
}

// The puzzle's stars, which are the most that any of its games has earned.
pub fn Game.best_stars(self) -> StarCount {
  // The page counts the saved nights' stars as it opens.
  claim never panics

  claim result == @stars() or result == @earlier_stars
  claim result >= @stars() and if @earlier_stars is some(earlier) { result >= earlier }

  max(@stars(), @earlier_stars else 0)
}
