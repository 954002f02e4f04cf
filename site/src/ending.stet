// What takes the kitchen's place once the curtain is up.
import icons { Icon }
import ./play

pub view Ending() {
  belts = play.game.belts_used().with_noun("belt", "belts")

  <div class="ending" id="ending" tabindex="-1">
    <Stars count={play.game.stars()}/>
    <div>
      <h2>
        if play.game.outcome == :solved {
          "Solved in {belts}!"
        } else {
          "You gave up after {belts}."
        }
      </h2>
      <p>"Par is {play.game.puzzle.par}."</p>
    </div>
  </div>
}

pub view Stars(count: Int) {
  <span class="stars" role="img" aria-label="{count} of 3 stars">
    for star in 0..3 {
      <span class.earned={star < count}><Icon name={icons.star}/></span>
    }
  </span>
}
