// Drawings of the diners' faces.
import ./habits { Habit }

const ink: Literal = "#2d231d"
const cream: Literal = "#fff8ec"
const pink: Literal = "#f5a9ad"

table fur(habit: Habit) -> Literal {
  :cat     => "#f4c269"
  :fox     => "#ec7630"
  :bear    => "#96633f"
  :owl     => "#8c76ad"
  :frog    => "#7fc15a"
  :panda   => "#ffffff"
  :mouse   => "#b3b7c2"
  :rabbit  => "#fbefe4"
  :dog     => "#dcb48a"
  :penguin => "#3b4d6e"
  :monkey  => "#a9774c"
  :pig     => "#f9bfc2"
}

// A face as a picture of its own. Its parent has to name it.
pub view FaceIcon(habit: Habit) {
  <svg class="face-icon" viewBox="-36 -42 72 72" aria-hidden="true"><Face habit={habit}/></svg>
}

// A face that's centered on the origin. The paired features are drawn once, on the right.
pub view Face(habit: Habit) {
  <g data-face={habit.name} stroke-linejoin="round" stroke-linecap="round" stroke-width="1.6">
    <g fill={fur(habit)} stroke={ink}>
      <Mirrored><Ear habit={habit}/></Mirrored>
      <ellipse cy="2" rx="26" ry="23"/>
    </g>
    <Mirrored>
      <Marking habit={habit}/>
      <Eye y={if habit == :frog { -19 } else { 0 }}/>
      <ellipse cx="18" cy="9" rx="3.6" ry="2.4" fill="#f0707a" opacity="0.55"/>
    </Mirrored>
    <Snout habit={habit}/>
  </g>
}

view Mirrored(children: view()) {
  children()
  <g transform="scale(-1 1)">children()</g>
}

view Eye(y: Int) {
  <circle cx="11" cy={y} r="3.2" fill={ink}/>
  <circle cx="11" cy={y - 1} r="1.1" fill="#fff"/>
}

view Ear(habit: Habit) {
  match habit {
    :cat => <path d="M7-19l16-11l2 26z"/>
    :fox => <path d="M4-19l20-18q6 14 1 33z" fill="#8a3d1c"/>
    :bear => <circle cx="19" cy="-17" r="9"/>
    :panda => <circle cx="19" cy="-17" r="9" fill={ink}/>
    :owl => <path d="M6-20q12 0 21-7q1 12-4 20z"/>
    :frog => <circle cx="12" cy="-19" r="10"/>
    :mouse => <circle cx="20" cy="-19" r="14" fill={pink}/>
    :rabbit => <ellipse cx="11" cy="-25" rx="6.5" ry="16" fill={pink}/>
    :dog => <path d="M12-20q19-4 22 22q-1 12-10 8z" fill="#7a4e2f"/>
    :monkey => <circle cx="26" cy="2" r="8.5" fill="#f7c9ab"/>
    :pig => <path d="M9-19q10-10 20-6q1 10-6 17z" fill="#ee8f9a"/>
    :penguin => {}
  }
}

view Marking(habit: Habit) {
  match habit {
    :cat => <path d="M0-19v9M6-18v6M21 5l12-2M21 11l11 3" stroke="#8a5a1f"/>
    :fox => <path d="M-1 9q13-7 26-4q-4 19-26 19z" fill={cream}/>
    :bear | :dog => <ellipse cy="12" rx="11" ry="9.5" fill="#f8e5c8"/>
    :owl => <circle cx="11" r="8.5" fill="#ffd94a" stroke={cream} stroke-width="4"/>
    :frog => <circle cx="12" cy="-19" r="7" fill={cream}/>
    :panda => <ellipse cx="10" cy="6" rx="6.5" ry="8.5" fill="#5a504b" transform="rotate(-28)"/>
    :mouse => <path d="M12 9l20-3M12 12l18 5" stroke={ink} stroke-width="0.9"/>
    :penguin => <path d="M-1-3c10-20 27-4 22 12q-6 15-22 15z" fill={cream}/>
    :monkey => <path d="M-1-7c14-13 25 2 18 12c6 12-6 17-18 17z" fill="#f7c9ab"/>
    :rabbit | :pig => {}
  }
}

view Snout(habit: Habit) {
  match habit {
    :owl => <path d="M-4 7h8l-4 9z" fill="#f39a2b" stroke={ink} stroke-width="1"/>
    :penguin => <path d="M-7 8l7-3l7 3l-7 6z" fill="#f39a2b" stroke={ink} stroke-width="1"/>
    :frog => <path d="M-14 4q14 14 28 0" fill="none" stroke={ink}/>
    :pig => {
      <ellipse cy="10" rx="10" ry="7" fill="#ee8f9a" stroke={ink} stroke-width="1"/>
      <path d="M-3.5 9v3M3.5 9v3" stroke={ink} stroke-width="2.4"/>
    }
    else => {
      if habit == :dog { <path d="M-3 15v4a3 3 0 0 0 6 0v-4l-3-2z" fill="#ec6572"/> }
      <ellipse cy="8" rx="3.4" ry="2.4" fill={ink}/>
      <path d="M-6 14q6 3 6-5q0 8 6 5" fill="none" stroke={ink}/>
    }
  }
}
