// The real diners, who are only drawn once the curtain is up.
import ./belt { eater }
import ./conveyor
import ./faces { Face }
import ./habits { Dish, Habit }
import ./sushi { Plate }
import ./track

// A diner leans in while a plate that they'll take is this near.
const reach = 45.0

pub view Diners(seating: [Habit]) {
  plates = conveyor.round?.plates else []

  for seat, habit in seating key seat {
    x = track.seat_x(seat, seating.size)
    slots =
      List.filled_by(plates.size, slot => slot).filter(slot => eater(seating, plates, slot) == seat)
    taken = slots.filter(slot => conveyor.moved >= track.distance_to(slot, x))
    is_biting = slots.any(slot => (conveyor.moved - track.distance_to(slot, x)).abs() < reach)
    <g class="diner" id="diner-{seat + 1}" transform="translate({x} 0)">
      <Diner habit={habit} is_biting={is_biting}/>
      <Helpings dishes={taken.map(slot => plates[slot])}/>
    </g>
  }
}

view Diner(habit: Habit, is_biting: Bool) {
  <path d="M-44 165q0-42 44-42t44 42z" fill="#2b4783" stroke="#101c3a" stroke-width="2"/>
  <text y="160">{habit.title}</text>
  <g class="head" class.biting={is_biting}>
    <g transform="translate(0 106) scale(1.45)"><Face habit={habit}/></g>
  </g>
}

// The plates that a diner has taken so far, set out on the counter in front of them.
view Helpings(dishes: [Dish]) {
  spacing = min(36.0, 100.0 / F64(max(dishes.size, 1)))

  <g class="helpings">
    for at, dish in dishes key at {
      x = spacing * (F64(at) - F64(dishes.size - 1) / 2.0)
      <g transform="translate({x} 262) scale(0.52)" data-dish={dish.name}><Plate dish={dish}/></g>
    }
  </g>
}
