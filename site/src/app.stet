import icons { Icon }
import widgets/dialog
import widgets/toasts
import widgets/tooltips
import ./belt { belt_length }
import ./cards { Hand }
import ./carrying { CarriedCard }
import ./conveyor
import ./ending { Ending }
import ./kitchen { Kitchen }
import ./menu { Menu }
import ./notebook { Notebook }
import ./play
import ./stage { Stage }
import ./words

var shows_menu = false

view Page() {
  <div class="page light" on.touchmove={if carrying.is_carrying { event.prevent_default() }}>
    <Masthead/>
    <main>
      <section class="restaurant" id="restaurant" aria-label="The restaurant">
        <Stage/>
        <p class="caption" role="status"><Caption/></p>
        if play.is_playing { <Kitchen/> } else { <Ending/> }
      </section>
      <Hand/>
      <Notebook/>
    </main>
    if @shows_menu { <Menu on.close={@shows_menu = false}/> }
    <CarriedCard/>
    <dialog.ConfirmDialog/>
    <toasts.ToastList/>
    <tooltips.Tooltips/>
  </div>
}

view Masthead() {
  <header class="masthead">
    <h1>"Diners Behind " <span>"the Curtain"</span></h1>
    <div class="booking">
      <h2>{play.booking.title()}</h2>
      <p>{play.booking.tip()}</p>
    </div>
    <button on.click={@shows_menu = true}><Icon name={icons.calendar_days}/>"Puzzles"</button>
  </header>
}

view Caption() {
  if not play.is_playing {
    "Behind the curtain: {words.describe_seating(play.game.puzzle.seating)}."
  } else if conveyor.is_moving {
    "The belt is going round…"
  } else if conveyor.round is some(round) {
    "{words.describe_return(round.returned)} Pick a dish to start the next belt."
  } else if conveyor.loaded.is_empty() {
    "Load up to {belt_length} plates, send them behind the curtain, and see which come back."
  } else {
    "The plate on the left goes first. Click a plate to take it off."
  }
}
