// The record of every belt, beside what the player's own seating would have done with it, and of
// every paid hint.
import icons { Icon }
import ./comparison { compare }
import ./conveyor
import ./game { Round, wrong_seating_cost }
import ./habits { Dish, Habit }
import ./hint_text { HintText }
import ./play
import ./strips { Meals, SentStrip, Strip, WhoStrip }
import ./words

pub view Notebook() {
  live suspects = play.game.suspect_counts()

  <section class="notebook" aria-label="Notebook">
    <header>
      <h2>"Cook's notebook"</h2>
      <p class="score">
        <strong>{play.game.belts_used().with_noun("belt", "belts")}</strong>
        " · par {play.game.puzzle.par}"
      </p>
    </header>
    if play.is_playing and play.game.is_replay() {
      <p class="replay">"Replay: a win earns one star."</p>
    }
    if play.game.rounds.is_empty() and conveyor.pending_plates is none {
      if play.is_playing {
        <BlankPage suspects={@suspects[0]}/>
      } else {
        <p class="blank-page">"No belt was sent, so everyone went home hungry."</p>
      }
    }
    <ol reversed>
      if conveyor.pending_plates is some(plates) { <PendingEntry plates={plates}/> }
      for index in reverse 0..play.game.rounds.size {
        <Notes belts_before={index + 1}/>
        <Entry index={index} round={play.game.rounds[index]} suspects={@suspects[index + 1]}/>
      }
      <Notes belts_before={0}/>
    </ol>
  </section>
}

view BlankPage(suspects: Int) {
  <div class="blank-page">
    <p>"There are " <strong>"{suspects.with_commas()} ways"</strong> " to fill the seats."</p>
    <ol>
      <li><strong>"Send a belt."</strong> " Each hidden diner takes plates by one habit."</li>
      <li><strong>"Read the gaps."</strong> " Every belt is written down here."</li>
      <li><strong>"Seat the cards"</strong> " that explain them, and lift the curtain."</li>
    </ol>
  </div>
}

// The hints that were paid for when the notebook had this many belts, newest first.
view Notes(belts_before: Size) {
  for at, note in reverse play.game.notes key at {
    if note.belts_before == belts_before {
      <li class="hint"><HintText hint={note.hint} is_in_notebook={true}/></li>
    }
  }
}

view Entry(index: Size, round: Round, suspects: Int) {
  <EntryFrame
    index={index}
    plates={round.plates}
    refutes={round.refutes}
    is_current={conveyor.is_showing(index)}
  >
    if conveyor.is_on_its_way(index) {
      <OnItsWay/>
    } else {
      <Strip title="Back" kind="back" row={round.returned}/>
      if play.is_playing {
        <Findings round={round} seats={play.guess.seats} suspects={suspects}/>
      } else {
        <WhoStrip round={round} seating={play.game.puzzle.seating}/>
      }
    }
  </EntryFrame>
}

// This looks just like the entry that replaces it, so the page doesn't shift under a finger then.
view PendingEntry(plates: [Dish]) {
  <EntryFrame index={play.game.rounds.size} plates={plates} refutes={none} is_current={true}>
    <OnItsWay/>
  </EntryFrame>
}

// All of an entry that's known as its belt sets off.
view EntryFrame(
  index: Size,
  plates: [Dish],
  refutes: List<Habit>?,
  is_current: Bool,
  children: view(),
) {
  <li class="entry" id="belt-{index + 1}" class.current={is_current}>
    <header>
      <h3>"Belt {index + 1}"</h3>
      <EntryButton index={index} plates={plates}/>
    </header>
    if refutes is some(seating) {
      <p class="refutes">
        "Disproves {words.describe_seating(seating)}. Counts as {wrong_seating_cost} belts."
      </p>
    }
    <SentStrip plates={plates}/>
    children()
  </li>
}

view OnItsWay() {
  <p class="on-its-way">"On its way round…"</p>
}

view EntryButton(index: Size, plates: [Dish]) {
  if play.is_playing {
    <button
      class="ghost small"
      aria-label="Load again: belt {index + 1}"
      on.click={conveyor.load_again(plates)}
    >
      <Icon name={icons.rotate_ccw}/>"Load again"
    </button>
  } else {
    <button
      class="ghost small"
      aria-label="Watch belt {index + 1}"
      on.click={conveyor.watch(index)}
    >
      <Icon name={icons.play}/>"Watch"
    </button>
  }
}

view Findings(round: Round, seats: [Habit?], suspects: Int) {
  finding = compare(round, seats)

  if finding != :nothing_to_compare { <Meals title="Yours" round={round} seats={seats}/> }
  <footer>
    <span class="suspects">{words.describe_suspects(suspects)}</span>
    match finding {
      :nothing_to_compare => <span>"Fill seat 1 to compare"</span>
      :no_clash => <strong class="fit so-far">"No clash so far"</strong>
      :matches => <strong class="fit agrees">"✓ Yours matches"</strong>
      :differs => <strong class="fit">"✗ Yours differs"</strong>
    }
  </footer>
}
