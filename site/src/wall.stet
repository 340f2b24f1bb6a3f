// The wall of nights.
import ./calendar { Month, Night, first_blank, past_years, year_length }
import ./edge { Edge }
import ./folding
import ./game
import ./glaze
import ./layout { gutter }
import ./marks { Canoe, Cursor, Mark, PlumbLine }
import ./scoring { Side }
import ./scrubbing
import ./steering

pub view Wall() {
  <div class="wall">
    <svg aria-hidden="true">
      <g><Tiles/></g>
      <Labels/>
    </svg>
    <svg
      id="wall"
      tabindex="0"
      role="slider"
      aria-label="The wall of nights"
      aria-valuemin="0"
      aria-valuemax={calendar.last_night}
      aria-valuenow={scrubbing.night}
      aria-valuetext="{calendar.full_date(scrubbing.night)}. {scrubbing.description}"
      on.pointerdown={steering.press(event)}
      on.pointerup={steering.release(event)}
      on.pointercancel={steering.release(event)}
      on.lostpointercapture={steering.release(event)}
      on.pointermove={steering.point(event)}
      on.keydown.left.prevent={steering.scrub(:left)}
      on.keydown.right.prevent={steering.scrub(:right)}
      on.keydown.up.prevent={steering.scrub(:up)}
      on.keydown.down.prevent={steering.scrub(:down)}
    >
      if folding.plumb_line is some(offset) { <PlumbLine offset={offset}/> }
      <g>
        for night in game.marks { <Mark night={night}/> }
      </g>
      <Cursor/>
      for side in Side.all {
        if game.round.canoes.at(side) is some(night) { <Canoe side={side} night={night}/> }
      }
    </svg>
    <Edge/>
  </div>
}

view Tiles() {
  live batches = glaze.batches(game.round)
  live rattle = folding.rattle * folding.layout.short_row() * 0.16
  live painting = glaze.paint(@batches, folding.layout, game.leg.hue, @rattle, folding.frame_time)

  <rect
    class="grout"
    x={gutter - 3.0}
    y="-3"
    width={folding.layout.right_edge() - gutter + 6.0}
    height={folding.layout.height + 6.0}
    rx="5"
  />
  for i, coat in @painting.coats key i {
    glaze.Tint { hue, saturation, lightness } = coat.tint
    <path
      class="tiles"
      d={coat.tiles}
      fill="hsl({hue} {saturation}% {lightness}%)"
      stroke="hsl({hue} {saturation}% {lightness}%)"
    />
  }
  <path class="moons" d={@painting.moons}/>
  <path class="glints" d={@painting.glints}/>
}

view Labels() {
  for year in 0..=past_years {
    y = folding.layout.depth(year * year_length + year_length / 2)
    <text class="year" transform="translate(9 {y}) rotate(-90)">
      if year < past_years { "Year {year + 1}" } else { "Next year" }
    </text>
    <path class="tick" d="M0 {folding.layout.tile(year * year_length).y}H{gutter}"/>
  }
  for month in Month.all {
    night = first_blank + month.first_day
    if night <= game.round.today { continue }
    tile = folding.layout.tile(night)
    x = folding.layout.name_x(night, folding.plumb_line)
    <text class="month" x={x} y={tile.middle().1}>{month.title.first_bytes(3)}</text>
  }
}
