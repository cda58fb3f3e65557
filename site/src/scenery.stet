// The terminal's planes and furniture, seen from above.

// It points down the screen, at a gate on the far side of the hall.
pub view Plane(color: Literal) {
  <svg class="plane" viewBox="-70 0 140 112" aria-hidden="true">
    <path class="bridge" d="M5 90 L24 97 V130"/>
    <g class="paint" fill={color}>
      <rect x="-25" y="56" width="9" height="17" rx="4"/>
      <rect x="16" y="56" width="9" height="17" rx="4"/>
      <path d="M0 20 L-22 7 V2 L0 6 L22 2 V7 Z"/>
      <path d="M0 76 L-60 41 L-62 33 L-20 46 H20 L62 33 L60 41 Z"/>
    </g>
    <path class="cabin" d="M0 0 Q8 14 8 30 V86 Q8 102 0 105 Q-8 102 -8 86 V30 Q-8 14 0 0"/>
    <path class="paint" fill={color} d="M0 -1 Q3.5 12 0 26 Q-3.5 12 0 -1"/>
    <path class="cockpit" d="M-4.5 94 Q0 99 4.5 94"/>
  </svg>
}

pub view Seating() {
  <svg class="seating" viewBox="0 0 60 200" aria-hidden="true">
    <Plant y={24}/>
    <rect class="seat-back" x="12" y="54" width="7" height="92" rx="3"/>
    for seat in 0..4 {
      <rect class="seat" x="17" y={56 + seat * 23} width="22" height="19" rx="5"/>
    }
    <Plant y={176}/>
  </svg>
}

view Plant(y: Int) {
  <g transform="translate(27 {y})">
    <circle class="pot" r="11"/>
    for leaf in 0..7 {
      <path class="leaf" transform="rotate({leaf * 51})" d="M0 0 Q7 -9 0 -19 Q-7 -9 0 0"/>
    }
  </g>
}
