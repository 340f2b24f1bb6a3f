// The jellyfish, drifting in the lagoon.
import ./scenery { horizon }
import ./shapes { noise }

const jelly_count = 60

pub view Jellies() {
  <g class="jellies">
    for jelly in 0..jelly_count {
      // Adding two draws crowds them toward the middle.
      x = (noise(jelly, 31) + noise(jelly, 32) - 1.0) * 950.0
      nearness = noise(jelly, 33)
      <g transform="translate({x} {horizon + 22.0 + nearness * 84.0}) scale({1.0 + nearness * 1.3})">
        <g class="jelly" style.animation-delay="{noise(jelly, 34) * -3.0}s">
          <circle r="11"/>
          <path class="arms" d="M0 0{shapes.arms}"/>
          <path class="bell" d="M0 0{shapes.bell}"/>
        </g>
      </g>
    }
  </g>
}
