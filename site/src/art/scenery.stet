// The parts of the yard's picture that never move.
import ../rules/geometry { Point }
import ../rules/yard { coop_door, hutch_door }

pub const width = 1000.0
pub const height = 640.0

// The middle of the baseline of the word on the hutch.
pub const sign_at = hutch_door - Point(0, 71)

pub view Ground() {
  <defs>
    <pattern id="pickets" width="26" height="80" y="110" patternUnits="userSpaceOnUse">
      <path d="M 0 28 h 26 M 0 58 h 26" stroke="#cdbb98" stroke-width="7"/>
      <path d="M 3 80 V 12 l 10 -10 l 10 10 V 80" fill="#f6ecd6" stroke="#b9a47e"/>
    </pattern>
    <pattern id="tufts" width="230" height="170" patternUnits="userSpaceOnUse">
      <path
        class="tuft"
        d="M 30 40 l -4 -7 m 4 7 v -10 m 0 10 l 5 -7 M 150 95 l -4 -7 m 4 7 v -10 m 0 10 l 5 -7 M 85 150 l -3 -6 m 3 6 l 3 -7"
      />
      <circle cx="196" cy="28" r="2.6" fill="#f2c230" stroke="#fffaf0" stroke-width="2.4"/>
    </pattern>
    <pattern id="mesh" width="9" height="9" patternUnits="userSpaceOnUse">
      <path d="M 0 0 l 9 9 M 9 0 l -9 9" stroke="#5c6660" stroke-width="0.8"/>
    </pattern>
  </defs>
  <path fill="#a9c99a" d="M 0 110 Q 180 50 400 100 T 760 85 T 1000 80 V 200 H 0 z"/>
  <path
    fill="#6f9f62"
    d="M 230 190 V 130 a 36 36 0 0 1 62 -22 a 40 40 0 0 1 70 8 a 30 30 0 0 1 50 20 H 620 a 38 38 0 0 1 58 -32 a 46 46 0 0 1 84 0 a 34 34 0 0 1 54 26 H 1000 V 190 z"
  />
  <rect y="110" width={width} height="80" fill="url(#pickets)"/>
  <rect y="186" width={width} height="454" fill="#a8c573"/>
  <rect y="196" width={width} height="444" fill="url(#tufts)"/>
  <path
    fill="#cfca8c"
    opacity="0.75"
    d="M 110 205 C 60 300 170 330 130 430 C 80 560 260 600 430 575 C 600 610 770 560 740 440 C 760 300 600 250 440 262 C 320 262 250 240 215 205 z"
  />
  <Sunflower x={470} y={96}/>
  <Sunflower x={512} y={118}/>
  <Sunflower x={552} y={88}/>
  <Coop/>
  <Hutch/>
}

view Sunflower(x: Int, y: Int) {
  <g transform="translate({x} {y})">
    <path
      d="M 0 0 V {194 - y} M 0 50 q 18 -2 20 -18 q -16 0 -20 18 M 0 64 q -18 -2 -20 -18 q 16 0 20 18"
      fill="#5c8f4a"
      stroke="#4c7a3d"
      stroke-width="3"
    />
    <circle class="petals" r="13"/>
    <circle r="10" fill="#6b4226"/>
  </g>
}

view Coop() {
  <g class="building" transform="translate({coop_door.x} {coop_door.y})">
    <ellipse class="shade" cx="-14" cy="2" rx="128" ry="13"/>
    <path fill="#a63f32" d="M -92 -66 h -42 v 50 h 42 z"/>
    <path fill="#6a5548" d="M -92 -82 l -50 16 v 7 l 50 -8 z"/>
    <path fill="#c24e3c" d="M -92 0 V -108 L 0 -165 L 92 -108 V 0 z"/>
    <path
      class="boards"
      d="M -69 0 V -120 M -46 0 V -134 M -23 -60 V -148 M 0 -60 V -160 M 23 -60 V -148 M 46 0 V -134 M 69 0 V -120"
    />
    <path fill="#6a5548" d="M -110 -96 L 0 -162 L 110 -96 v -15 L 0 -180 L -110 -111 z"/>
    <path class="opening" d="M -28 0 V -44 a 28 28 0 0 1 56 0 V 0"/>
    <circle class="opening" cy="-116" r="15"/>
    <path d="M -15 -116 h 30 M 0 -131 v 30" stroke="#f6ecd6" stroke-width="3"/>
    <path fill="#c79c62" d="M -26 0 h 52 l 6 22 h -64 z M -28 7 h 56 M -30 15 h 60"/>
  </g>
}

view Hutch() {
  <g class="building" transform="translate({hutch_door.x} {hutch_door.y})">
    <ellipse class="shade" cy="2" rx="66" ry="9"/>
    <path fill="#6f9ba6" d="M -54 0 V -68 L 0 -106 L 54 -68 V 0 z"/>
    <path class="boards" d="M -36 0 V -80 M 36 0 V -80 M -12 -60 V -96 M 12 -60 V -96"/>
    <path fill="#6a5548" d="M -66 -58 L 0 -104 L 66 -58 v -12 L 0 -118 L -66 -70 z"/>
    <path class="opening" d="M -23 0 V -40 a 23 23 0 0 1 46 0 V 0"/>
    <rect x="-29" y="-84" width="58" height="17" rx="3" fill="#f6ecd6"/>
    <text class="sign" y={sign_at.y - hutch_door.y}>"Guests"</text>
  </g>
}

// The wire fence between the run and the pen. Its posts lean outward, so that the mesh shows.
pub view Fence(is_gate_open: Bool) {
  <path
    class="wire"
    d="M 806 192 L 817 385 l 26 -58 L 828 138 z M 822 480 L 832 650 l 28 -60 L 848 422 z"
  />
  <path
    class="post"
    d="M 806 192 l 22 -54 M 811 288 l 24 -56 M 817 385 l 26 -58 M 822 480 l 26 -58 M 827 570 l 27 -59 M 832 650 l 28 -60"
  />
  if is_gate_open {
    <path class="wire gate" d="M 817 385 L 742 396 l 26 -58 L 843 327 z L 768 338"/>
  } else {
    <path class="wire gate" d="M 817 385 L 822 480 l 26 -58 L 843 327 z L 848 422"/>
  }
}
