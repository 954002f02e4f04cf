// The seats on the curtain, where the player pins their cards.
import icons { Icon }
import ./carrying
import ./faces { FaceIcon }
import ./habits { Habit }
import ./play

pub view Seats() {
  <ol class="seats" aria-label="Your seating" tabindex="-1">
    for seat, card in play.guess.seats key seat { <Seat seat={seat} card={card}/> }
  </ol>
}

view Seat(seat: Size, card: Habit?) {
  <li class="seat" class.filled={card is not none} class.target={carrying.target == seat}>
    <button
      class="plain pinned"
      aria-label="Seat {seat + 1}, {card?.title else "empty"}"
      aria-pressed={play.guess.cursor == seat}
      on.pointerdown={if card is some(habit) { carrying.press(habit, event) }}
      on.click={play.point_at(seat)}
    >
      <span class="seat-number">"Seat {seat + 1}"</span>
      if card is some(habit) {
        <FaceIcon habit={habit}/>
        <strong>{habit.title}</strong>
        <span class="rule">{habit.rule}</span>
      } else {
        <span class="unknown">"?"</span>
      }
    </button>
    if card is some(habit) {
      <button class="plain unseat" aria-label="Empty seat {seat + 1}" on.click={play.unseat(habit)}>
        <Icon name={icons.x}/>
      </button>
    }
  </li>
}
