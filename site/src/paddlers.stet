// The paddlers' portraits, and their canoes on the lagoon.
import ./game
import ./scoring { Side }
import ./shapes { squiggle }

const most_buckets = scoring.catch_for(0)

pub view Outrigger(side: Side) {
  live caught = game.current.haul()?.buckets(side) else 0
  live facing = if side == :mango { 1 } else { -1 }

  <g transform="scale({@facing} 1) translate(-140 192)">
    <g class="outrigger side-{side.name}">
      <g class="paddler" class.cheering={@caught > 0}>
        <g transform="translate(-56 -36) scale(1.05)"><Portrait side={side}/></g>
      </g>
      for place in 0..most_buckets { <Bucket place={place} is_full={place < @caught}/> }
      <path
        class="hull"
        d="M-108 -22q14 14 44 14h128q30 0 44 -14q-10 36 -58 36h-100q-48 0 -58 -36z"
      />
      <path class="carving" d="M-70 6{"l7 -7l7 7".repeat(10)}"/>
      <path class="timber" d="M-26 -7q-8 12 -8 32M40 -7q8 12 8 32M-54 26h122M-66 -24l-22 50"/>
      if game.round.is_anchored(side) {
        <path class="anchor" transform="translate(104 -20) scale(2)" d="M0 0v11{shapes.anchor}"/>
      }
    </g>
  </g>
}

view Bucket(place: Int, is_full: Bool) {
  <g transform="translate({place * 21 - 19} -8)">
    if is_full {
      <g class="catch" style.animation-delay="{0.3 + F64(place) * 0.22}s">
        for worm in 0..4 {
          <path
            class={if worm % 2 == 0 { "mint" } else { "coral" }}
            transform="translate({worm * 4 - 6} -13) rotate({worm * 12 - 108})"
            d="M0 0{squiggle(20.0)}"
          />
        }
      </g>
    }
    <path class="pail" d="M-9 -16h18l-2 17h-14zM-8 -11h16"/>
  </g>
}

// A head and shoulders, which face right and are about 60 units across.
pub view Portrait(side: Side) {
  if game.current.is_steered_by_hand(side) {
    <Person has_bun={side == :mango}/>
  } else {
    <Rooster/>
  }
}

view Person(has_bun: Bool) {
  <path class="shirt" d="M-19 32q0 -23 19 -23t19 23z"/>
  if has_bun { <circle cx="-9" cy="-19" r="7" fill="#2b1a17"/> }
  <circle cy="-3" r="15" fill="#b9784d"/>
  <path d="M-14 4q-6 -24 14 -23q13 0 15 11q-11 1 -17 -4q-2 12 -12 16z" fill="#2b1a17"/>
  <path class="features" d="M2 -4v1.5M10 -4v1.5M2 4q4 3.5 8 0"/>
  if has_bun {
    <circle class="flower" cx="-10" cy="-9" r="4" pathLength="5"/>
  } else {
    <path d="M-25 -8q4 -5 12 -6q1 -13 13 -13t13 12q8 0 12 4z" fill="#ecc878"/>
  }
}

view Rooster() {
  <path d="M-11 -13q-9 -12 2 -10q0 -12 8 -4q8 -9 9 2q10 -1 1 12z" fill="#f0453a"/>
  <path d="M-20 32q8 -16 6 -35q1 -15 14 -15t13 15q-2 18 7 35z" fill="#fff8ec"/>
  <path class="shirt" d="M-20 32l5 -17l8 6l7 -6l7 6l7 -6l6 17z"/>
  <path d="M8 3q9 9 3 13q-7 0 -3 -13z" fill="#f0453a"/>
  <path d="M10 -5l15 5l-15 5z" fill="#ffb62e"/>
  <path d="M-14 -11h29q0 9 -6 9q-4 0 -5 -5q-1 5 -6 5q-6 0 -6 -6h-6z" fill="#10142e"/>
}
