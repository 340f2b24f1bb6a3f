// A storm over the lagoon. It looks the same on every night, whatever it hides.
import ./shapes { move_to, noise }

// The streaks repeat at this height, so that they can fall for ever.
const band = 120.0

pub view StormClouds() {
  <g class="storm-clouds">
    <rect x="-3000" y="-100" width="6000" height="250"/>
    for puff in 0..44 {
      <ellipse
        class.low={puff % 2 == 0}
        cx={F64(puff) * 70.0 - 1500.0}
        cy={noise(puff, 21) * 46.0 - 6.0}
        rx={70.0 + noise(puff, 22) * 40.0}
        ry={34.0 + noise(puff, 23) * 18.0}
      />
    }
  </g>
}

pub view Rain() {
  live streaks = List.filled_by(420, drop => streak(drop)).join("")

  <g transform="skewX(-14)"><path class="rain" d={@streaks}/></g>
}

fn streak(drop: Int) -> Text {
  (x, y) = (noise(drop, 24) * 3000.0 - 1500.0, noise(drop, 25) * band)
  [-2.0, -1.0, 0.0, 1.0, 2.0].map(bands => "{move_to(x, y + bands * band)}v20").join("")
}
