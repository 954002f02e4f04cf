// The picture of the restaurant, with the plates where they are now.
import ./belt { belt_length, eater }
import ./conveyor
import ./diners { Diners }
import ./game { Round }
import ./habits { Dish }
import ./play
import ./scenery { Condiments, Counter, Curtain, Room }
import ./seats { Seats }
import ./sushi { Gap, Plate }
import ./track

const stage_width = 800.0

// This is behind the curtain, and the first plate reaches it just after its belt is written down.
const hidden_vanishing_x = 580.0

pub view Stage() {
  seating = play.game.puzzle.seating

  <div class="stage">
    <svg
      viewBox="0 0 {stage_width} 380"
      role="img"
      aria-label="A sushi belt that loops behind a curtain"
    >
      <Room/>
      <Counter moved={conveyor.moved}/>
      if play.is_playing { <Condiments/> } else { <Diners seating={seating}/> }
      <g class="belt">
        if conveyor.round is some(round) {
          <SentPlates round={round}/>
        } else if conveyor.pending_plates is some(plates) {
          for slot, dish in plates key slot {
            <Place slot={slot} moved={conveyor.moved} place={dish}/>
          }
        } else if play.is_playing {
          <LoadedPlates/>
        }
      </g>
      <Curtain seats={seating.size} is_lifted={not play.is_playing}/>
    </svg>
    if play.is_playing { <Seats/> }
    <UnloadButtons/>
  </div>
}

view LoadedPlates() {
  for slot in 0..belt_length {
    if conveyor.loaded.get(slot) is some(dish) {
      <Place slot={slot} moved={0.0} place={dish}/>
    } else {
      point = track.position(slot, 0.0)
      <text class="slot-number" x={point.x} y={point.y + 6.0}>"{slot + 1}"</text>
    }
  }
}

view SentPlates(round: Round) {
  for slot, dish in round.plates key slot {
    is_past = conveyor.moved >= track.distance_to(slot, vanishing_x(round, slot))
    <Place
      slot={slot}
      moved={conveyor.moved}
      place={if is_past { round.returned[slot] } else { dish }}
    />
  }
}

// While the curtain is down, every eaten plate goes at the same spot, which gives no seat away.
fn vanishing_x(round: Round, slot: Size) -> F64 {
  seating = play.game.puzzle.seating
  if not play.is_playing and eater(seating, round.plates, slot) is some(seat) {
    return track.seat_x(seat, seating.size)
  }

  hidden_vanishing_x
}

view Place(slot: Int, moved: F64, place: Dish?) {
  point = track.position(slot, moved)

  <g
    class="place"
    transform="translate({point.x.to_fixed(1)} {point.y.to_fixed(1)})"
    data-dish={place?.name else "gap"}
  >
    if place is some(dish) { <Plate dish={dish}/> } else { <Gap/> }
  </g>
}

// These lie over the loaded plates, since a shape in a picture can't be a button.
view UnloadButtons() {
  for slot, dish in conveyor.loaded key slot {
    <button
      class="plain unload"
      style.left="{100.0 * track.position(slot, 0.0).x / stage_width}%"
      aria-label="Take off plate {slot + 1}, {dish.label}"
      on.click={conveyor.unload(slot)}
    ></button>
  }
}
