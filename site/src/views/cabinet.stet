// The woodwork of the drum, and the signs that somebody lives in it.

pub view Cabinet() {
  <defs>
    <linearGradient id="birch" x1="0" y1="0" x2="1" y2="1">
      <stop offset="0" stop-color="#f3d29c"/>
      <stop offset="1" stop-color="#d49c58"/>
    </linearGradient>
  </defs>
  <path class="shadow" d="M 90 293 H 276 L 346 268 H 130 Z"/>
  <Stovepipe/>
  <path class="top" d="M 100 38 L 150 16 H 320 L 270 38 Z"/>
  <path class="flank" d="M 270 38 L 320 16 V 266 L 270 288 Z"/>
  <path class="grain" d="M 282 36 q 4 80 -1 160 M 296 30 q -4 70 1 160 M 309 24 q 3 90 -1 160"/>
  <FrontDoor/>
  <FrontPanel/>
}

view FrontPanel() {
  <rect class="front" x="100" y="38" width="170" height="250" rx="5" fill="url(#birch)"/>
  for line in 0..11 {
    sway = line * 7 % 11 - 5
    <path class="grain" d="M {110 + 15 * line} 41 q {sway} 61 0 122 t {-sway} 122"/>
  }
  <path class="edge-line" d="M 116 88 H 254"/>
  for y in [48, 106, 164, 222, 278] {
    <circle class="screw" cx="109" cy={y} r="2.2"/>
    <circle class="screw" cx="261" cy={y} r="2.2"/>
  }
}

// This is drawn flat, and skewed onto the side of the box.
view FrontDoor() {
  <g transform="translate(283 282) skewY(-23.7)">
    <path class="spilled-light" d="M 0 0 H 25 L 62 29 L 24 26 Z"/>
    <path class="door" d="M 0 0 V -42 a 12.5 14 0 0 1 25 0 V 0 Z"/>
    <circle class="fanlight" cx="12.5" cy="-40" r="5.5"/>
    <path class="door-trim" d="M 7 -40 h 11 M 12.5 -46 v 12 M 7 -13 h 11"/>
    <circle class="fanlight" cx="20" cy="-23" r="1.6"/>
  </g>
}

view Stovepipe() {
  <path class="pipe" d="M 316 64 h 12 q 8 0 8 -8 V 38"/>
  <path class="cowl" d="M 329 40 v -6 h 14 v 6 Z"/>
  for puff in 0..3 {
    <circle class="smoke" cx="338" cy="26" r="4" style.animation-delay="{-1500 * puff}ms"/>
  }
}
