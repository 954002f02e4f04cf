// How to play.
import widgets/dialog
import widgets/shortcuts
import ./belt { belt_length, serve }
import ./game { Round, wrong_seating_cost }
import ./habits { Dish, Habit }
import ./keys
import ./strips { SentStrip, WhoStrip }
import ./words

pub view Help(on.close) {
  <dialog.Dialog class="sheet-of-paper" aria-label="How to play" on.close={on.close()}>
    <header>
      <h2>"How to play"</h2>
      <button class="ghost" on.click={on.close()}>"Close"</button>
    </header>
    <p>
      "You're the cook, and you can't see your customers. Send up to {belt_length} plates behind "
      "the curtain, and work out from the gaps who sits where."
    </p>
    <ul>
      <li>"The leftmost plate goes first, and passes seat 1 first."</li>
      <li>"Diners see only the plates that reach them, and that includes those they eat."</li>
      <li>"Nobody but the Monkey notices a gap, and he ignores his own."</li>
      <li>"Everyone starts each belt hungry, and remembers nothing of the last."</li>
      <li>
        "Sent a belt by mistake? For a second and a half, “Call it back” loads its plates again, "
        "for free."
      </li>
      <li>
        "A card goes to the glowing seat. To swap two, click one's seat and the other's card."
      </li>
      <li>
        "While a seat is empty, the notebook tries only the cards before it. A “?” is a missing "
        "plate that they don't take, and so leave to a later seat."
      </li>
    </ul>
    <h2>"The order matters"</h2>
    <p>"The Cat takes every salmon, and the Fox takes whatever follows an egg roll."</p>
    <div class="examples">
      <Example seating={[Habit.cat, Habit.fox]}/>
      <Example seating={[Habit.fox, Habit.cat]}/>
    </div>
    <h2>"Hints"</h2>
    <p>
      "A hint goes only by your notebook, your seats and your crosses. It points out a card that "
      "can't be where you put it, a diner that you crossed out, or a seat that's certain. Failing "
      "those, it suggests a belt to try."
    </p>
    <p>
      "Each new hint counts as one belt, and sending a suggested belt costs one more. A hint that's "
      "already in your notebook is free, and so is being told that your seating is the only one left."
    </p>
    <h2>"Scoring"</h2>
    <p>
      "Stay within par for three stars, or within two more belts for two. A wrong seating is "
      "answered with a belt that disproves it, which counts as {wrong_seating_cost}. Trying cards "
      "against your notebook is free."
    </p>
    <p>
      "Once you start over, you've seen the diners, so every later game is a replay. Winning one "
      "earns one star, however many belts it takes, and giving up earns none. A puzzle keeps the "
      "most stars that any of its games has earned."
    </p>
    <details class="wide-only">
      <summary>"Keys"</summary>
      <shortcuts.Sheet commands={keys.commands}/>
    </details>
  </dialog.Dialog>
}

view Example(seating: [Habit]) {
  plates: List<Dish> = [:egg, :salmon, :cucumber, :shrimp]

  <div class="example">
    <strong>{words.describe_seating(seating)}</strong>
    <SentStrip plates={plates}/>
    <WhoStrip round={Round { plates, returned: serve(seating, plates) }} seating={seating}/>
  </div>
}
