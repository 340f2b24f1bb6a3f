// What's drawn on top of the tiles.
import ./calendar { Night }
import ./folding
import ./game
import ./layout { Area, bob_depth, bob_width }
import ./scoring { Side }
import ./scrubbing
import ./shapes
import ./steering

// The line stops short of next year, since following it down is the player's job.
pub view PlumbLine(offset: Int) {
  live length = folding.layout.past_height()

  <g class="plumb" transform="translate({folding.layout.x_of(offset)} 0)">
    <path class="glow" d="M0 0V{@length}"/>
    <path class="cord" d="M0 0V{@length}"/>
    <path
      class="bob"
      d="M0 {@length + bob_depth}l{bob_width / 2.0} -16L0 {@length - 3.0}l{-bob_width / 2.0} 7z"
    />
  </g>
}

pub view Mark(night: Night) {
  match game.round.sighting(night)?.water {
    some(:palolo) => <Rising night={night}/>
    some(:jellyfish) => <Glow night={night}/>
    else => <Glimmer night={night}/>
  }
}

// This is drawn from its tile alone, so a rising's is just like a glow's.
view Glimmer(night: Night) {
  live tile = folding.layout.tile(night)

  <g class="glimmer" transform="translate({@tile.middle().0} {@tile.middle().1})">
    <circle r={@tile.width * 0.45 + 5.0}/>
    <Plate tile={@tile}/>
    <text>"?"</text>
  </g>
}

view Glow(night: Night) {
  live tile = folding.layout.tile(night)

  <g class="jellyfish" transform="translate({@tile.middle().0} {@tile.middle().1})">
    <Plate tile={@tile}/>
    <g transform="scale({@tile.width / 30.0 + 0.85})">
      <path class="shadow" d="M0 0{shapes.arms}"/>
      <path class="arms" d="M0 0{shapes.arms}"/>
      <path class="bell" d="M0 0{shapes.bell}"/>
    </g>
  </g>
}

view Plate(tile: Area) {
  <rect
    x={-tile.width / 2.0}
    y={-tile.height / 2.0}
    width={tile.width}
    height={tile.height}
    rx="2"
  />
}

view Rising(night: Night) {
  live tile = folding.layout.tile(night)
  live reach = @tile.width * 0.35 + 6.0

  <g class="rising" transform="translate({@tile.middle().0} {@tile.middle().1})">
    <g class="burst" class.erupting={night == scrubbing.night}>
      for arm in 0..10 {
        outline = "M{@tile.width * 0.3} 0{shapes.squiggle(@reach)}"
        <g transform="rotate({arm * 36 + 10})">
          <path class="shadow" d={outline}/>
          <path class={if arm % 2 == 0 { "mint" } else { "coral" }} d={outline}/>
        </g>
      }
    </g>
    <Plate tile={@tile}/>
    <path class="mint" d="M{-@tile.width * 0.35} 0{shapes.squiggle(@tile.width * 0.7)}"/>
  </g>
}

// A frame round the picked night, with its date on a tag that stays within the wall.
pub view Cursor() {
  live tile = folding.layout.tile(scrubbing.night)
  live frame = "M0 0{shapes.slab(@tile.width + 2.0, @tile.height + 2.0)}"
  live x = @tile.middle().0
  live tag_x = @x.clamp(48.0, max(folding.layout.right_edge() - 48.0, 48.0)) - @x
  live is_taken = game.is_racing and steering.refused == scrubbing.night
  live tag_y = if @tile.y < 45.0 { 38 } else { -38 }

  <g class="cursor" transform="translate({@x} {@tile.middle().1})">
    <path class="outer" d={@frame}/>
    <path class="inner" d={@frame}/>
    <g transform="translate({@tag_x} {@tag_y})">
      <rect x="-44" y="-10" width="88" height="20" rx="10"/>
      <text>
        if @is_taken { "That's taken!" } else { {calendar.date(scrubbing.night)} }
      </text>
    </g>
  </g>
}

pub view Canoe(side: Side, night: Night) {
  live tile = folding.layout.tile(night)
  live is_anchored = game.round.is_anchored(side)

  <g class="canoe side-{side.name}" transform="translate({@tile.middle().0} {@tile.middle().1})">
    <path class="berth" d="M0 0{shapes.slab(@tile.width, @tile.height)}"/>
    <g transform="scale({max(@tile.width / 20.0, 0.65)})">
      <g class="boat" class.anchored={@is_anchored}>
        <path d="M-13 -3q13 4 26 0q-3 8 -13 8t-13 -8zM-1 -2q-9 -9 -6 -19q6 5 15 2q-1 10 -9 17z"/>
        // The badge keeps to the sail, so as not to cover a tile that the other friend may want.
        if @is_anchored {
          <circle class="roundel" cy="-13" r="8"/>
          <path class="anchor" transform="translate(0 -18.6) scale(0.8)" d="M0 0{shapes.anchor}"/>
        }
      </g>
    </g>
  </g>
}
