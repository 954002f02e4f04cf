// The line under the picture, which says what's on the belt.
import ./belt { belt_length }
import ./conveyor
import ./play
import ./words

const ready_caption = "The plate on the left goes first. Click a plate to take it off."
const moving_caption = "The belt is going round…"

// The two attributes are for restaurant.css, which lays both captions out unseen. So the line has
// room for either, and the button below it doesn't move as a belt is sent or called back.
pub view Caption() {
  <p class="caption" role="status" data-ready={ready_caption} data-moving={moving_caption}>
    <span><CaptionText/></span>
  </p>
}

view CaptionText() {
  if not play.is_playing {
    "Behind the curtain: {words.describe_seating(play.game.puzzle.seating)}."
  } else if conveyor.is_moving {
    {moving_caption}
  } else if conveyor.round is some(round) {
    "{words.describe_return(round.returned)} Pick a dish to start the next belt."
  } else if conveyor.loaded.is_empty() {
    "Load up to {belt_length} plates, send them behind the curtain, and see which come back."
  } else {
    {ready_caption}
  }
}
