// The land round the lagoon.

pub const horizon = 140.0

pub view Islands() {
  <g transform="translate(0 {horizon + 1.0})">
    <path
      fill="#18235a"
      d="M-1500 0q160 -60 330 -30t330 -14q70 -22 150 12t190 4q70 -14 190 28zM330 0q90 -14 150 -58q26 -20 48 -6q22 -30 52 -8q70 56 190 48t260 -20t400 44z"
    />
    <path fill="#081030" d="M-400 3q70 -22 150 -18t120 18zM130 3q60 -24 170 -22t190 22z"/>
    <Palm x={-205.0} size={0.62} lean={12.0}/>
    <Palm x={-238.0} size={0.48} lean={-18.0}/>
    <Palm x={215.0} size={0.8} lean={-24.0}/>
    <Palm x={250.0} size={1.0} lean={-2.0}/>
    <Palm x={385.0} size={0.72} lean={8.0}/>
    <g transform="translate(315 -17)">
      <rect x="-19" y="-13" width="38" height="12" fill="#ffc56b"/>
      <path
        fill="#081030"
        d="M-27 -11q4 -21 27 -21t27 21h-6v13h-4v-13h-9v13h-3v-13h-10v13h-3v-13h-9v13h-4v-13z"
      />
    </g>
  </g>
}

view Palm(x: F64, size: F64, lean: F64) {
  <g fill="#081030" transform="translate({x} -8) rotate({lean}) scale({size})">
    <path d="M-4 0q0 -42 12 -72h4q-9 32 -8 72z"/>
    for angle in [-52, -18, 18] {
      for side in [-1, 1] {
        <path
          transform="translate(10 -72) scale({side} 1) rotate({angle})"
          d="M0 0q22 -19 44 8q-22 -12 -44 -6z"
        />
      }
    }
  </g>
}
