// What takes the kitchen's place once the curtain is up.
import widgets/dialog
import ./booking { Booking, NightNumber }
import ./conveyor
import ./play
import ./puzzle { Party }
import ./stars { Stars }

action start_over() {
  skip if running

  seen = play.game
  if await dialog.confirm(
    "Start over? Your belts are erased, and your stars are kept.",
    accept: "Replay",
    is_destructive: true,
  ) {
    if play.start_over(seen) { conveyor.clear() }
  }
}

pub view Ending() {
  belts = play.game.belts_used().with_noun("belt", "belts")
  hints = play.game.notes.size

  <div class="ending" id="ending" tabindex="-1">
    <Stars count={play.game.best_stars()}/>
    <div>
      <h2>
        if play.game.outcome != :solved {
          "You gave up after {belts}."
        } else if play.game.is_replay() {
          "Solved on a replay in {belts}."
        } else {
          "Solved in {belts}!"
        }
      </h2>
      <p>"Par is {play.game.puzzle.par}."</p>
      if hints > 0 { <p>"You took {hints.with_noun("hint", "hints")}."</p> }
    </div>
    <button class="ghost" on.click={start_over()}>"Start over"</button>
    <WayOn/>
  </div>
}

view WayOn() {
  if play.booking is :night(number) and NightNumber.of(number + 1) is some(next) {
    <a class="button primary" href={Booking.night(next).address()}>"Next night"</a>
  } else {
    party = if play.booking is :walk_in(same, _) { same } else { Party.five }
    <button class="primary" on.click={play.seat_walk_ins(party)}>"Seat another party"</button>
  }
}
