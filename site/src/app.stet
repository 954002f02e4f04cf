import icons { Icon }
import widgets/dialog
import widgets/shortcuts
import widgets/tooltips
import ./caption { Caption }
import ./cards { Hand }
import ./carrying { CarriedCard }
import ./conveyor
import ./ending { Ending }
import ./help { Help }
import ./keys { Shortcut }
import ./kitchen { Kitchen }
import ./menu { Menu }
import ./notebook { Notebook }
import ./notices { Notices }
import ./play
import ./scrolling
import ./stage { Stage }

// Every save goes through one function.
claim never uses Storage.set except [play.change_at]

// Neither of these can be taken back, so the player is first asked about that very thing.
claim before play.start_over(_) {
  dialog.confirm(title: "Start over? Your belts are erased, and your stars are kept.") returned true
}

claim before play.give_up(_) {
  dialog.confirm(title: "Give up and see the diners?") returned true
}

var shows_menu = false
var shows_help = false
var listener = shortcuts.Listener()

fn run(shortcut: Shortcut, is_held: Bool) {
  match shortcut {
    :load(dish) => conveyor.load(dish)
    :unload => conveyor.unload_last()
    :send => conveyor.press_send_key(is_held)
    :call_back => conveyor.call_back()
    :help => @shows_help = true
  }
}

view Page() {
  <div
    class="page light"
    // This keeps the page from getting too short for where it's scrolled to, and so jumping.
    style.min-height="calc({scrolling.held_at}px + 100dvh)"
    on.keydown={
      if @listener.press(event, keys.commands) is some(shortcut) {
        run(shortcut, is_held: event.repeat)
      }
    }
    // Otherwise a finger that's carrying a card would scroll the page, and lose the card.
    on.touchmove={if carrying.is_carrying { event.prevent_default() }}
  >
    <Masthead/>
    <main>
      <section class="restaurant" id="restaurant" aria-label="The restaurant">
        <Stage/>
        <Caption/>
        if play.is_playing { <Kitchen/> } else { <Ending/> }
      </section>
      <Hand/>
      <Notebook/>
    </main>
    if @shows_menu { <Menu on.close={@shows_menu = false}/> }
    if @shows_help { <Help on.close={@shows_help = false}/> }
    <CarriedCard/>
    <dialog.ConfirmDialog/>
    <Notices/>
    <tooltips.Tooltips/>
  </div>
}

view Masthead() {
  <header class="masthead">
    <h1>"Diners Behind " <span>"the Curtain"</span></h1>
    <div class="booking">
      <h2>{play.booking.title()}</h2>
      <p>{play.booking.tip()}</p>
    </div>
    <button on.click={@shows_menu = true}><Icon name={icons.calendar_days}/>"Puzzles"</button>
    <button aria-label="How to play" on.click={@shows_help = true}>
      <Icon name={icons.book_open}/><span class="wide-only">"How to play"</span>
    </button>
  </header>
}
