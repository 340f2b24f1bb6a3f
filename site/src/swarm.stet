// The palolo, filling the lagoon.
import ./scenery { horizon }
import ./shapes { noise, squiggle }

const worm_count = 170

// Each worm is a dash that slides along a winding path, which is what makes it wriggle.
pub view Swarm() {
  <g class="swarm">
    <radialGradient id="glow">
      <stop offset="0" stop-color="#4fe8b8" stop-opacity="0.5"/>
      <stop offset="1" stop-color="#4fe8b8" stop-opacity="0"/>
    </radialGradient>
    <ellipse cy={horizon + 66.0} rx="900" ry="70" fill="url(#glow)"/>
    for worm in 0..worm_count {
      // Adding two draws crowds the worms toward the middle.
      x = (noise(worm, 11) + noise(worm, 12) - 1.0) * 950.0
      nearness = noise(worm, 13)
      heading = noise(worm, 14) * 56.0 - 28.0 + F64(worm / 2 % 2) * 180.0
      <path
        class={if worm % 2 == 0 { "mint" } else { "coral" }}
        transform="translate({x} {horizon + 16.0 + nearness * 100.0}) rotate({heading}) scale({0.5 + nearness * 0.7})"
        d="M-57 0{squiggle(38.0).repeat(3)}"
        pathLength="100"
        style.animation-delay="{noise(worm, 15) * -3.0}s"
      />
    }
  </g>
}
