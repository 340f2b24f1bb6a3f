// The wall of nights.
import ./calendar { Month, Night, first_blank, past_years, year_length }
import ./edge { Edge }
import ./folding
import ./game
import ./glaze
import ./layout { gutter }
import ./scrubbing
import ./shapes
import ./steering

pub view Wall() {
  <div class="wall">
    <svg aria-hidden="true">
      <g><Tiles/></g>
      <Labels/>
    </svg>
    <svg
      id="wall"
      tabindex="0"
      role="slider"
      aria-label="The wall of nights"
      aria-valuemin="0"
      aria-valuemax={calendar.last_night}
      aria-valuenow={scrubbing.night}
      aria-valuetext="{calendar.full_date(scrubbing.night)}. {scrubbing.description}"
      on.pointerdown={steering.point(event)}
      on.pointermove={steering.point(event)}
      on.keydown.left.prevent={steering.scrub(:left)}
      on.keydown.right.prevent={steering.scrub(:right)}
      on.keydown.up.prevent={steering.scrub(:up)}
      on.keydown.down.prevent={steering.scrub(:down)}
    >
      if folding.is_lined_up { <PlumbLine/> }
      <g>
        for night in game.reef.past_risings() { <Rising night={night}/> }
      </g>
      <Cursor/>
    </svg>
    <Edge/>
  </div>
}

view Tiles() {
  live batches = glaze.batches(game.round)
  live rattle = folding.rattle * folding.layout.short_row() * 0.16
  live painting = glaze.paint(@batches, folding.layout, game.leg.hue, @rattle, folding.frame_time)

  <rect
    class="grout"
    x={gutter - 3.0}
    y="-3"
    width={folding.layout.right_edge() - gutter + 6.0}
    height={folding.layout.height + 6.0}
    rx="5"
  />
  for i, coat in @painting.coats key i {
    glaze.Tint { hue, saturation, lightness } = coat.tint
    <path
      class="tiles"
      d={coat.tiles}
      fill="hsl({hue} {saturation}% {lightness}%)"
      stroke="hsl({hue} {saturation}% {lightness}%)"
    />
  }
  <path class="moons" d={@painting.moons}/>
  <path class="glints" d={@painting.glints}/>
}

view Labels() {
  for year in 0..=past_years {
    y = folding.layout.depth(year * year_length + year_length / 2)
    <text class="year" transform="translate(9 {y}) rotate(-90)">
      if year < past_years { "Year {year + 1}" } else { "Next year" }
    </text>
    <path class="tick" d="M0 {folding.layout.tile(year * year_length).y}H{gutter}"/>
  }
  for month in Month.all {
    night = first_blank + month.first_day
    if night <= game.round.today { continue }
    tile = folding.layout.tile(night)
    <text class="month" x={tile.x + 1.5} y={tile.middle().1}>{month.title.first_bytes(3)}</text>
  }
}

// The line stops short of next year, since following it down is the player's job.
view PlumbLine() {
  live length = folding.layout.past_height()

  <g class="plumb" transform="translate({folding.layout.x_of(game.reef.plumb_line())} 0)">
    <path class="glow" d="M0 0V{@length}"/>
    <path class="cord" d="M0 0V{@length}"/>
    <path class="bob" d="M0 {@length - 3.0}l6 7l-6 16l-6 -16z"/>
  </g>
}

view Rising(night: Night) {
  live tile = folding.layout.tile(night)
  live reach = @tile.width * 0.35 + 6.0

  <g class="rising" transform="translate({@tile.middle().0} {@tile.middle().1})">
    <g class="burst" class.erupting={night == scrubbing.night}>
      for arm in 0..10 {
        outline = "M{@tile.width * 0.3} 0{shapes.squiggle(@reach)}"
        <g transform="rotate({arm * 36 + 10})">
          <path class="shadow" d={outline}/>
          <path class={if arm % 2 == 0 { "mint" } else { "coral" }} d={outline}/>
        </g>
      }
    </g>
    <rect
      x={-@tile.width / 2.0}
      y={-@tile.height / 2.0}
      width={@tile.width}
      height={@tile.height}
      rx="2"
    />
    <path class="mint" d="M{-@tile.width * 0.35} 0{shapes.squiggle(@tile.width * 0.7)}"/>
  </g>
}

// A frame round the picked night, with its date on a tag that stays within the wall.
view Cursor() {
  live tile = folding.layout.tile(scrubbing.night)
  live frame = "M0 0{shapes.slab(@tile.width + 2.0, @tile.height + 2.0)}"
  live x = @tile.middle().0
  live tag_x = @x.clamp(48.0, folding.layout.width - 48.0) - @x
  live tag_y = if @tile.y < 45.0 { 38 } else { -38 }

  <g class="cursor" transform="translate({@x} {@tile.middle().1})">
    <path class="outer" d={@frame}/>
    <path class="inner" d={@frame}/>
    <g transform="translate({@tag_x} {@tag_y})">
      <rect x="-44" y="-10" width="88" height="20" rx="10"/>
      <text>{calendar.date(scrubbing.night)}</text>
    </g>
  </g>
}
