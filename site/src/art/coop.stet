// The inside of the coop at night, with a lantern at the warm end, and the hutch beside it.
import ../rules/geometry { Point }
import ./scenery { height, width }

pub view Interior() {
  <defs>
    <radialGradient id="glow">
      <stop offset="0" stop-color="#ffc766" stop-opacity="0.7"/>
      <stop offset="0.4" stop-color="#e8944a" stop-opacity="0.25"/>
      <stop offset="1" stop-color="#e8944a" stop-opacity="0"/>
    </radialGradient>
    <pattern id="planks" width="77" height={height} patternUnits="userSpaceOnUse">
      <rect width="74" height={height} fill="#413a56"/>
    </pattern>
    <pattern id="straw" width="130" height="46" patternUnits="userSpaceOnUse">
      <rect width="130" height="46" fill="#54452f"/>
      <path
        d="M 6 12 l 26 -6 M 48 8 l 22 9 M 92 14 l 30 -4 M 20 30 l 24 8 M 72 38 l 28 -9"
        stroke="#6b5938"
        stroke-width="2.5"
        stroke-linecap="round"
      />
    </pattern>
  </defs>
  <rect width={width} height={height} fill="#2f2a42"/>
  <rect width={width} height={height} fill="url(#planks)"/>
  <path fill="url(#straw)" d="M 0 492 q 125 -14 250 0 t 250 0 t 250 0 t 250 0 V {height} H 0 z"/>
  <g transform="translate(885 105)">
    <circle r="62" fill="#161a3a" stroke="#7a5f47" stroke-width="10"/>
    <path fill="#f8efc8" d="M 8 -34 a 27 27 0 1 0 24 42 a 26 26 0 0 1 -24 -42"/>
    <path
      d="M -36 -20 h 0 M -30 28 h 0 M 32 -28 h 0 M 14 40 h 0"
      stroke="#f8efc8"
      stroke-width="3"
      stroke-linecap="round"
    />
  </g>
  <g transform="translate(75 110)">
    <circle r="520" fill="url(#glow)"/>
    <rect x="-17" y="-24" width="34" height="48" rx="10" fill="#ffe6a0"/>
    <path fill="#ff9d3c" d="M 0 -10 q 14 20 0 24 q -14 -4 0 -24"/>
    <path fill="#33221b" d="M -2 -110 h 4 v 70 l 21 20 h -46 l 21 -20 z M -21 21 h 42 v 8 h -42 z"/>
  </g>
}

// Where the coop ends if the hutch is shown, and the middle of the hutch's perch.
pub const outer_wall = 815.0
pub const hutch_perch = Point(912, 400)

// A strip of the night outside, with the hutch cut open in it. It's painted over the coop's end.
pub view Hutch() {
  <rect x={outer_wall} width={width - outer_wall} height={height} fill="#161a3a"/>
  <rect x={outer_wall} y="500" width={width - outer_wall} height={height - 500.0} fill="#26392f"/>
  <rect x={outer_wall - 6.0} width="12" height={height} fill="#7a5f47"/>
  <g transform="translate({hutch_perch.x} {hutch_perch.y})">
    <path fill="#f8efc8" d="M 8 -340 a 27 27 0 1 0 24 42 a 26 26 0 0 1 -24 -42"/>
    <path
      fill="#2b4550"
      stroke="#6f9ba6"
      stroke-width="6"
      d="M -76 200 V -140 L 0 -194 L 76 -140 V 200 z"
    />
    <path fill="#54452f" d="M -73 96 h 146 v 101 h -146 z"/>
    <path fill="#6a5548" d="M -86 -128 L 0 -188 L 86 -128 v -16 L 0 -206 L -86 -144 z"/>
    <path stroke="#a67c4e" stroke-width="14" d="M -73 6 h 146"/>
  </g>
}
