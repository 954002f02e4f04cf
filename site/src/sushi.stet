// Drawings of the dishes. Each has its own shape as well as its own color of plate.
import ./habits { Dish }

// A plate or a gap as a picture of its own, for use among text. Its parent has to name it.
pub view PlateIcon(place: Dish?) {
  <svg
    class="plate-icon"
    viewBox="-37 -38 74 58"
    aria-hidden="true"
    data-dish={place?.name else "gap"}
  >
    if place is some(dish) { <Plate dish={dish}/> } else { <Gap/> }
  </svg>
}

// A plate that's centered on the origin.
pub view Plate(dish: Dish) {
  <ellipse cy="5" rx="32" ry="13" fill="#0003"/>
  <ellipse class="rim-{dish.name}" rx="34" ry="14"/>
  <ellipse cy="-1" rx="26" ry="9.5" fill="#f3ead8"/>
  match dish {
    :egg => <EggRoll/>
    :salmon => <Salmon/>
    :shrimp => <Shrimp/>
    :cucumber => <CucumberRolls/>
  }
}

pub view Gap() { <ellipse class="gap" rx="29" ry="12"/> }

view Rice() {
  <rect x="-20" y="-16" width="40" height="19" rx="9" fill="#fff" stroke="#cfc4ae"/>
}

view EggRoll() {
  <rect x="-17" y="-31" width="39" height="28" rx="12" fill="#e3a008"/>
  <rect x="-22" y="-26" width="39" height="29" rx="12" fill="#ffd94a" stroke="#d99a0b"/>
  <path class="line" d="M-3-11c7 0 6-8-1-8c-15 0-15 16 1 16c8 0 13-3 13-10" stroke="#d99a0b"/>
}

view Salmon() {
  <Rice/>
  <path
    d="M-27-8q0-19 26-20q27 0 28 20q-4 4-9-1q-18-7-36 0q-5 5-9 1"
    fill="#fb7a3c"
    stroke="#d9561c"
  />
  <path class="line" d="M-17-12l7-12M-6-14l8-11M6-14l7-9M17-12l3-5" stroke="#ffd9bd"/>
}

view Shrimp() {
  <Rice/>
  <path d="M14-18l3-18l7 8l9-2l-11 19z" fill="#d62f4b" stroke="#a81e37" stroke-linejoin="round"/>
  <path
    d="M-25-9q1-17 23-17q20 0 25 14q-2 4-8 2q-16-5-32 1q-6 3-8 0"
    fill="#ffe3e0"
    stroke="#d9677a"
  />
  <path
    d="M-15-21q-3 6-1 11M-4-25q-2 6-1 13M7-24q1 6-1 12M16-20q0 5-1 9"
    fill="none"
    stroke="#f0627d"
    stroke-width="4.5"
  />
}

view CucumberRolls() {
  for x in [-12, 12] {
    <g transform="translate({x} 0)">
      <path d="M-12-21v18a12 7 0 0 0 24 0v-18z" fill="#1d3327"/>
      <ellipse cy="-21" rx="11" ry="8" fill="#fff" stroke="#1d3327" stroke-width="2"/>
      <ellipse cy="-21" rx="5.5" ry="4" fill="#7ccb4d" stroke="#2f8a35" stroke-width="1.5"/>
    </g>
  }
}
