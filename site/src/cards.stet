// The hand of habit cards.
import icons { Icon }
import ./answer { Advice, AnswerButtons }
import ./asking { CurrentHint, HintButton }
import ./carrying
import ./faces { FaceIcon }
import ./habits { Habit }
import ./play

pub view Hand() {
  <section class="hand" aria-label="Habit cards">
    <header>
      <div>
        <h2>"Who's dining?"</h2>
        if play.is_playing { <p class="advice" role="status"><Advice/></p> }
      </div>
      if play.is_playing {
        <HintButton/>
        <AnswerButtons/>
      }
    </header>
    <CurrentHint/>
    <ul>
      for habit in play.game.puzzle.hand { <Card habit={habit}/> }
    </ul>
  </section>
}

view Card(habit: Habit) {
  seat = if play.is_playing {
    play.guess.seats.find(habit)
  } else {
    play.game.puzzle.seating.find(habit)
  }

  is_crossed_out = play.is_playing and play.guess.crossed_out.has(habit)

  <li class="habit" class.seated={seat is not none} class.crossed-out={is_crossed_out}>
    <button
      class="plain habit-body"
      aria-label={habit.title}
      aria-describedby="rule-{habit.name}"
      disabled={not play.is_playing}
      on.pointerdown={carrying.press(habit, event)}
      on.click={play.pick(habit)}
    >
      <FaceIcon habit={habit}/>
      <span>
        <strong>{habit.title}</strong>
        if seat is some(at) { <span class="seat-badge">"Seat {at + 1}"</span> }
        <span class="rule" id="rule-{habit.name}">{habit.rule}</span>
      </span>
    </button>
    if play.is_playing {
      <CrossOut habit={habit} is_crossed_out={is_crossed_out}/>
    }
  </li>
}

view CrossOut(habit: Habit, is_crossed_out: Bool) {
  <button
    class="plain cross-out"
    aria-label="Cross out {habit.title}"
    aria-pressed={is_crossed_out}
    data-tip="Cross out, as a note to yourself"
    on.click={play.toggle_crossed_out(habit)}
  >
    <Icon name={icons.ban}/>
  </button>
}
