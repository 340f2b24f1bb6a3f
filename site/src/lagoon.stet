// The lagoon above the wall, on whichever night is picked. Its middle is at x = 0, and it runs far
// past both sides of its viewBox, so that it fills a window of any width.
import ./calendar { day_of, full_date }
import ./game
import ./jellies { Jellies }
import ./paddlers { Outrigger }
import ./rain { Rain, StormClouds }
import ./scenery { Islands, horizon }
import ./scoring { Side }
import ./scrubbing
import ./shapes { noise }
import ./swarm { Swarm }

const moon_y = 66.0
const moon_radius = 44.0

pub view Lagoon() {
  live light = scrubbing.sighting?.light else 0.0

  <svg viewBox="-280 0 560 260" role="img" aria-label="The lagoon">
    <Gradients/>
    <rect x="-3000" y="-100" width="6000" height={horizon + 100.0} fill="url(#sky)"/>
    <Stars/>
    <circle cy={moon_y} r="330" fill="url(#halo)" opacity={@light}/>
    match scrubbing.sighting {
      some(seen) => <Moon turn={seen.turn}/>
      none => if scrubbing.is_stormy { <StormClouds/> } else { <Cloud/> }
    }
    <rect x="-3000" y={horizon} width="6000" height="220" fill="url(#sea)"/>
    <Ripples light={@light}/>
    <Islands/>
    if scrubbing.has_risen { <Swarm/> }
    if scrubbing.has_jellyfish { <Jellies/> }
    for side in Side.all {
      if game.is_racing or game.round.canoes.at(side) is not none { <Outrigger side={side}/> }
    }
    if scrubbing.is_stormy { <Rain/> }
  </svg>
  <p class="caption" class.risen={scrubbing.has_risen}>
    <strong>{full_date(scrubbing.night)}</strong>
    <span>{scrubbing.description}</span>
  </p>
}

view Gradients() {
  <defs>
    <linearGradient id="sky" x2="0" y2="1">
      <stop offset="0.35" stop-color="#080e2c"/>
      <stop offset="0.8" stop-color="#1b2a63"/>
      <stop offset="1" stop-color="#44488a"/>
    </linearGradient>
    <linearGradient id="sea" x2="0" y2="1">
      <stop offset="0" stop-color="#175073"/>
      <stop offset="0.55" stop-color="#071c38"/>
    </linearGradient>
    <radialGradient id="halo">
      <stop offset="0.1" stop-color="#cfe0ff" stop-opacity="0.45"/>
      <stop offset="0.35" stop-color="#8fb0f0" stop-opacity="0.16"/>
      <stop offset="1" stop-color="#8fb0f0" stop-opacity="0"/>
    </radialGradient>
  </defs>
}

// The stars wheel round once a year.
view Stars() {
  live faint = star_field(1, 1500)
  live bright = star_field(3, 380)

  <g class="stars" transform="rotate({F64(day_of(scrubbing.night)) * 360.0 / 365.0} 0 300)">
    <path d={@faint} stroke-width="1.2" opacity="0.55"/>
    <path d={@bright} stroke-width="2.3"/>
  </g>
}

fn star_field(salt: Int, count: Size) -> Text {
  List
    .filled_by(count, star => {
      x = noise(star, salt) * 2200.0 - 1100.0
      y = noise(star, salt + 1) * 2200.0 - 800.0
      "{shapes.move_to(x, y)}h0"
    })
    .join("")
}

view Moon(turn: F64) {
  live lit = "M0 0{shapes.lit_moon(moon_radius, turn)}"

  <g class="moon" transform="translate(0 {moon_y})">
    <clipPath id="lit"><path d={@lit}/></clipPath>
    <circle class="unlit" r={moon_radius}/>
    <path class="lit" d={@lit}/>
    <g class="craters" clip-path="url(#lit)">
      for (x, y, r) in [(-15, -17, 10), (13, 14, 13), (19, -18, 6), (-24, 11, 5), (-8, 29, 4)]
          key x {
        <circle cx={x} cy={y} r={r}/>
      }
    </g>
  </g>
}

// Nobody gets to see the moon of a night that hasn't happened.
view Cloud() {
  <g class="cloud" transform="translate(0 {moon_y})">
    <path d="M-62 32a21 21 0 0 1 2 -42a30 30 0 0 1 42 -20a35 35 0 0 1 62 12a26 26 0 1 1 16 50z"/>
    <text y="16">"?"</text>
  </g>
}

view Ripples(light: F64) {
  <g class="ripples">
    for ripple in 0..70 {
      depth = noise(ripple, 6)
      <path d="M{noise(ripple, 5) * 2200.0 - 1100.0} {horizon + 6.0 + depth * 112.0}h{14.0 + depth * 40.0}"/>
    }
  </g>
  <g class="moonglade" opacity={light}>
    for streak in 0..13 {
      half = 14.0 + F64(streak) * 2.0 + noise(streak, 7) * 26.0
      <path
        d="M{-half} {horizon + 5.0 + F64(streak) * 8.0}H{half}"
        opacity={0.85 - F64(streak) * 0.06}
        style.animation-delay="{noise(streak, 8) * -5.0}s"
      />
    }
  </g>
}
