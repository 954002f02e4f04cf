// The parts of the restaurant that hold no evidence.
import ./track

pub view Room() {
  <defs>
    <radialGradient id="glow">
      <stop offset="0" stop-color="#ffb75e" stop-opacity="0.6"/>
      <stop offset="1" stop-color="#ffb75e" stop-opacity="0"/>
    </radialGradient>
    <pattern id="shoji" x="100" width="50" height="44" patternUnits="userSpaceOnUse">
      <rect width="50" height="44" fill="#fbe7bd" stroke="#d2ab73" stroke-width="3"/>
    </pattern>
  </defs>
  <rect width="800" height="170" fill="#35231f"/>
  <rect x="104" y="20" width="592" height="150" fill="url(#shoji)"/>
  <Lantern x={50}/>
  <Lantern x={750}/>
}

view Lantern(x: Int) {
  <g transform="translate({x} 78)">
    <circle r="90" fill="url(#glow)"/>
    <path d="M0-78v132" stroke="#c99a4d" stroke-width="2"/>
    <rect x="-13" y="-41" width="26" height="82" rx="3" fill="#1b1210"/>
    <rect x="-28" y="-35" width="56" height="70" rx="26" fill="#e8482f"/>
    <ellipse rx="15" ry="29" fill="#ff9a56" opacity="0.7"/>
    <path d="M-24-21h48M-28-7h56M-28 7h56M-24 21h48" stroke="#a5281a" opacity="0.5"/>
  </g>
}

// The counter, and the belt that's set into it, whose slats have moved this far.
pub view Counter(moved: F64) {
  slat = track.lap / 60.0

  <rect y="164" width="800" height="216" fill="#e2b97f"/>
  <path d="M0 166h800" stroke="#f3d7a8" stroke-width="4"/>
  <path
    d="M0 244q200-8 400 0t400 0M0 286q260 8 480 0t320 0M0 364q160-6 380 0t420 0"
    fill="none"
    stroke="#d5a869"
    stroke-width="2"
  />
  <g fill="none">
    <path d={track.outline} stroke="#9c7040" stroke-width="54" transform="translate(0 4)"/>
    <path d={track.outline} stroke="#d9dcdf" stroke-width="54"/>
    <path d={track.outline} stroke="#474b55" stroke-width="46"/>
    <path
      d={track.outline}
      stroke="#33363e"
      stroke-width="46"
      stroke-dasharray="2 {slat - 2.0}"
      stroke-dashoffset={-moved}
    />
  </g>
  <path
    class="line"
    d="M112 283a18 18 0 0 1-14-29m-10 1l11-3l1 11M690 250a18 18 0 0 1 12 27m10-1l-11 3l-1-11"
    stroke="#9c7040"
  />
}

// A teapot, two cups, a bottle of soy sauce and a dish of wasabi.
pub view Condiments() {
  <g transform="translate(400 284)" stroke="#3d2b20" stroke-width="1.2" stroke-linejoin="round">
    <path d="M-86-24c0-18 28-18 28 0" fill="none" stroke-width="2.5"/>
    <path d="M-84 0c-14-8-8-28 12-28q14 0 19 12l9-8l4 2q-6 20-20 22z" fill="#55705f"/>
    <path d="M-32-17h15l-2 17h-11zM-10-17h15l-2 17h-11z" fill="#f3ead8"/>
    <path d="M34 0q-4-10 6-27h8q10 17 6 27z" fill="#46261a"/>
    <path d="M38-26v-4l-5-4h17v8z" fill="#e8482f"/>
    <path d="M73-6q0-8 9-13q8 6 7 13z" fill="#9ccb5d"/>
    <path d="M66-7h30l-6 7h-18z" fill="#f3ead8"/>
  </g>
}

// A noren with a panel for each seat. A lone seat gets a spare panel on either side.
pub view Curtain(seats: Int, is_lifted: Bool) {
  <defs>
    <pattern id="waves" y="200" width="40" height="20" patternUnits="userSpaceOnUse">
      for radius in [19, 13, 7] {
        <circle cx="20" cy="20" r={radius} fill="none" stroke="#8fa9d6" stroke-width="1.5"/>
      }
    </pattern>
    <linearGradient id="folds">
      <stop offset="0" stop-color="#1b2f5c"/>
      <stop offset="0.3" stop-color="#2b4783"/>
      <stop offset="0.6" stop-color="#243d74"/>
      <stop offset="0.8" stop-color="#2b4783"/>
      <stop offset="1" stop-color="#1b2f5c"/>
    </linearGradient>
  </defs>

  panels = if seats == 1 { 3 } else { seats }
  width = track.curtain_width / F64(panels)

  <g class="curtain" class.lifted={is_lifted}>
    for panel in 0..panels {
      x = track.curtain_left + width * F64(panel)
      <rect
        x={x}
        y="16"
        width={width}
        height="222"
        rx="4"
        fill="url(#folds)"
        stroke="#101c3a"
        stroke-width="2"
      />
      <rect x={x + 2.0} y="200" width={width - 4.0} height="37" fill="url(#waves)"/>
    }
  </g>
  <rect x="86" y="10" width="628" height="11" rx="5" fill="#c99a4d" stroke="#7d5a26"/>
}
