// Choosing a puzzle.
import widgets/dialog
import ./booking { Booking, NightNumber }
import ./nights { nights }
import ./play
import ./puzzle { Party }
import ./stars { Stars }

pub view Menu(on.close) {
  <dialog.Dialog class="sheet-of-paper" aria-label="Choose a puzzle" on.close={on.close()}>
    <header>
      <h2>"Ten nights"</h2>
      <button class="ghost" on.click={on.close()}>"Close"</button>
    </header>
    <nav class="nights" aria-label="Nights">
      for number in 1..=nights.size { <NightLink number={number} on.choose={on.close()}/> }
    </nav>
    <h2>"Walk-ins"</h2>
    <p>"A party that's dealt at random, as often as you like."</p>
    <div class="row">
      for party in Party.all {
        <button
          on.click={
            play.seat_walk_ins(party)
            on.close()
          }
        >
          {party.label}
        </button>
      }
    </div>
  </dialog.Dialog>
}

view NightLink(number: NightNumber, on.choose) {
  night = nights[number - 1]
  booking = Booking.night(number)

  <a
    href={booking.address()}
    aria-current={if booking == play.booking { "page" }}
    on.click={on.choose()}
  >
    <span class="night-number">"{number}"</span>
    <span>
      <strong>{night.title}</strong>
      <small>
        "{night.puzzle.seating.size.with_noun("diner", "diners")}, {night.puzzle.hand.size} cards"
      </small>
    </span>
    <Stars count={play.stars(number)}/>
  </a>
}
