// The record of every belt, beside what the player's own seating would have done with it, and of
// every paid hint.
import icons { Icon }
import ./comparison { compare, meal_at }
import ./conveyor
import ./faces { FaceIcon }
import ./game { Round, wrong_seating_cost }
import ./habits { Dish, Habit }
import ./hint { Hint }
import ./play
import ./sushi { PlateIcon }
import ./words

pub view Notebook() {
  live suspects = play.game.suspect_counts()

  <section class="notebook" aria-label="Notebook">
    <header>
      <h2>"Cook's notebook"</h2>
      <p class="score">
        <strong>{play.game.belts_used().with_noun("belt", "belts")}</strong>
        " · par {play.game.puzzle.par}"
      </p>
    </header>
    if play.is_playing and play.game.is_replay() {
      <p class="replay">"Replay: a win earns one star."</p>
    }
    if play.game.rounds.is_empty() and conveyor.pending_plates is none {
      if play.is_playing {
        <BlankPage suspects={@suspects[0]}/>
      } else {
        <p class="blank-page">"No belt was sent, so everyone went home hungry."</p>
      }
    }
    <ol reversed>
      if conveyor.pending_plates is some(plates) { <PendingEntry plates={plates}/> }
      for index in reverse 0..play.game.rounds.size {
        <Notes belts_before={index + 1}/>
        <Entry index={index} round={play.game.rounds[index]} suspects={@suspects[index + 1]}/>
      }
      <Notes belts_before={0}/>
    </ol>
  </section>
}

view BlankPage(suspects: Int) {
  <div class="blank-page">
    <p>"There are " <strong>"{suspects.with_commas()} ways"</strong> " to fill the seats."</p>
    <ol>
      <li><strong>"Send a belt."</strong> " Each hidden diner takes plates by one habit."</li>
      <li><strong>"Read the gaps."</strong> " Every belt is written down here."</li>
      <li><strong>"Seat the cards"</strong> " that explain them, and lift the curtain."</li>
    </ol>
  </div>
}

// The hints that were paid for when the notebook had this many belts, newest first.
view Notes(belts_before: Size) {
  for at, note in reverse play.game.notes key at {
    if note.belts_before == belts_before {
      <li class="hint"><HintText hint={note.hint} is_in_notebook={true}/></li>
    }
  }
}

pub view HintText(hint: Hint, is_in_notebook: Bool) {
  <p><Icon name={icons.lightbulb}/>{words.describe_hint(hint)}</p>
  if hint is :try_belt(plates) {
    row = plates.map(dish => some(dish))
    if play.is_playing {
      // The notebook may have several of these buttons.
      <button
        class="ghost small"
        aria-label={if is_in_notebook { "Load it: {words.describe_row(row)}" }}
        on.click={conveyor.load_again(plates)}
      >
        <Icon name={icons.rotate_ccw}/>"Load it"
      </button>
    }
    <Strip title="Try" kind="suggested" row={row}/>
  }
}

view Entry(index: Size, round: Round, suspects: Int) {
  <li class="entry" id="belt-{index + 1}" class.current={conveyor.is_showing(index)}>
    <header>
      <h3>"Belt {index + 1}"</h3>
      <EntryButton index={index} plates={round.plates}/>
    </header>
    if round.refutes is some(seating) {
      <p class="refutes">
        "Disproves {words.describe_seating(seating)}. Counts as {wrong_seating_cost} belts."
      </p>
    }
    <Strip title="Sent" kind="sent" row={round.plates.map(dish => some(dish))}/>
    if conveyor.is_on_its_way(index) {
      <OnItsWay/>
    } else {
      <Strip title="Back" kind="back" row={round.returned}/>
      if play.is_playing {
        <Findings round={round} seats={play.guess.seats} suspects={suspects}/>
      } else {
        <Meals
          title="Who"
          round={round}
          seats={play.game.puzzle.seating.map(habit => some(habit))}
        />
      }
    }
  </li>
}

// This looks just like the entry that replaces it, so the page doesn't shift under a finger then.
view PendingEntry(plates: [Dish]) {
  index = play.game.rounds.size

  <li class="entry current" id="belt-{index + 1}">
    <header>
      <h3>"Belt {index + 1}"</h3>
      <EntryButton index={index} plates={plates}/>
    </header>
    <Strip title="Sent" kind="sent" row={plates.map(dish => some(dish))}/>
    <OnItsWay/>
  </li>
}

view OnItsWay() {
  <p class="on-its-way">"On its way round…"</p>
}

view EntryButton(index: Size, plates: [Dish]) {
  if play.is_playing {
    <button
      class="ghost small"
      aria-label="Load again: belt {index + 1}"
      on.click={conveyor.load_again(plates)}
    >
      <Icon name={icons.rotate_ccw}/>"Load again"
    </button>
  } else {
    <button
      class="ghost small"
      aria-label="Watch belt {index + 1}"
      on.click={conveyor.watch(index)}
    >
      <Icon name={icons.play}/>"Watch"
    </button>
  }
}

pub view Strip(title: Str, kind: Literal, row: [Dish?]) {
  <div class="strip" role="img" aria-label="{title}: {words.describe_row(row)}">
    <span>{title}</span>
    <div class={kind}>
      for at, place in row key at { <PlateIcon place={place}/> }
    </div>
  </div>
}

view Findings(round: Round, seats: [Habit?], suspects: Int) {
  finding = compare(round, seats)

  if finding != :nothing_to_compare { <Meals title="Yours" round={round} seats={seats}/> }
  <footer>
    <span class="suspects">{words.describe_suspects(suspects)}</span>
    match finding {
      :nothing_to_compare => <span>"Fill seat 1 to compare"</span>
      :no_clash => <strong class="fit so-far">"No clash so far"</strong>
      :matches => <strong class="fit agrees">"✓ Yours matches"</strong>
      :differs => <strong class="fit">"✗ Yours differs"</strong>
    }
  </footer>
}

// Who in these seats would eat each plate, with a mark wherever that isn't what happened.
pub view Meals(title: Str, round: Round, seats: [Habit?]) {
  <div class="strip">
    <span>{title}</span>
    <div class="meals">
      for at, dish in round.plates key at {
        meal = meal_at(round, seats, at)
        label = words.describe_meal(dish, meal)
        <span class.differs={meal.is_marked} role="img" aria-label={label} data-tip={label}>
          match meal.fate {
            :taken_by(habit) => <FaceIcon habit={habit}/>
            :untaken => <PlateIcon place={dish}/>
            :taken_later => <span class="later">"?"</span>
          }
        </span>
      }
    </div>
  </div>
}
