// The terminal's planes and furniture.

// It's seen from above, and points down the screen at a gate on the far side of the hall.
pub view Plane(color: Literal) {
  <svg class="plane" viewBox="-70 0 140 112" aria-hidden="true">
    <path class="bridge" d="M5 90 L24 97 V130"/>
    <g class="paint" fill={color}>
      <rect x="-25" y="56" width="9" height="17" rx="4"/>
      <rect x="16" y="56" width="9" height="17" rx="4"/>
      <path d="M0 20 L-22 7 V2 L0 6 L22 2 V7 Z"/>
      <path d="M0 76 L-60 41 L-62 33 L-20 46 H20 L62 33 L60 41 Z"/>
    </g>
    <path class="cabin" d="M0 0 Q8 14 8 30 V86 Q8 102 0 105 Q-8 102 -8 86 V30 Q-8 14 0 0"/>
    <path class="paint" fill={color} d="M0 -1 Q3.5 12 0 26 Q-3.5 12 0 -1"/>
    <path class="cockpit" d="M-4.5 94 Q0 99 4.5 94"/>
  </svg>
}

pub view Seating() {
  <svg class="seating" viewBox="0 0 60 200" aria-hidden="true">
    <Plant y={24}/>
    <rect class="seat-back" x="12" y="54" width="7" height="92" rx="3"/>
    for seat in 0..4 {
      <rect class="seat" x="17" y={56 + seat * 23} width="22" height="19" rx="5"/>
    }
    <Plant y={176}/>
  </svg>
}

view Plant(y: Int) {
  <g transform="translate(27 {y})">
    <circle class="pot" r="11"/>
    for leaf in 0..7 {
      <path class="leaf" transform="rotate({leaf * 51})" d="M0 0 Q7 -9 0 -19 Q-7 -9 0 0"/>
    }
  </g>
}

// The view through the check-in hall's window. A narrow screen shows just the middle.
pub view Airfield() {
  <svg
    class="airfield"
    viewBox="0 0 960 100"
    preserveAspectRatio="xMidYMax slice"
    aria-hidden="true"
  >
    <circle class="sun" cx="800" cy="88" r="26"/>
    <path class="cloud" d="M205 34 h74 M224 25 h34 M640 26 h56 M872 44 h60 M884 35 h28"/>
    <path
      class="far-buildings"
      d="M0 100 V86 H50 V78 H160 Q195 62 230 78 V90 H690 V82 H740 V92 H850 V80 H960 V100 Z"
    />
    <path
      class="tower"
      d="M92 100 L97 44 L85 38 L81 22 H103 V8 H105 V22 H127 L123 38 L111 44 L116 100 Z"
    />
    <path class="tower-glass" d="M86 26 H122 L120 35 H88 Z"/>
    <g class="takeoff">
      <path d="M-34 -13 h6 l11 10 h38 q12 1 14 7 q-3 3 -14 3 h-38 q-10 -2 -13 -8 Z M8 4 l-19 14 h-6 l9 -14 Z"/>
    </g>
    <path class="mullions" d="M160 0 V100 M320 0 V100 M480 0 V100 M640 0 V100 M800 0 V100"/>
  </svg>
}
