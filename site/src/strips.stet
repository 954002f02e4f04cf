// The titled rows of plates and faces that the notebook, the hints and the help are made of.
import ./comparison { meal_at }
import ./faces { FaceIcon }
import ./game { Round }
import ./habits { Dish, Habit }
import ./sushi { PlateIcon }
import ./words

pub view Strip(title: Str, kind: Literal, row: [Dish?]) {
  <div class="strip" role="img" aria-label="{title}: {words.describe_row(row)}">
    <span>{title}</span>
    <div class={kind}>
      for at, place in row key at { <PlateIcon place={place}/> }
    </div>
  </div>
}

pub view SentStrip(plates: [Dish]) {
  <Strip title="Sent" kind="sent" row={plates.map(dish => some(dish))}/>
}

// Who in these seats would eat each plate, with a mark wherever that isn't what happened.
pub view Meals(title: Str, round: Round, seats: [Habit?]) {
  <div class="strip">
    <span>{title}</span>
    <div class="meals">
      for at, dish in round.plates key at {
        meal = meal_at(round, seats, at)
        label = words.describe_meal(dish, meal)
        <span class.differs={meal.is_marked} role="img" aria-label={label} data-tip={label}>
          match meal.fate {
            :taken_by(habit) => <FaceIcon habit={habit}/>
            :untaken => <PlateIcon place={dish}/>
            :taken_later => <span class="later">"?"</span>
          }
        </span>
      }
    </div>
  </div>
}

// Who ate each plate, when these diners are the ones that left this round.
pub view WhoStrip(round: Round, seating: [Habit]) {
  <Meals title="Who" round={round} seats={seating.map(habit => some(habit))}/>
}
