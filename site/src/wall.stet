// The wall of nights.
import ./calendar { Month, Night, first_blank, past_years, year_length }
import ./edge { Edge }
import ./folding
import ./game
import ./glaze
import ./layout { gutter }
import ./shapes

pub view Wall() {
  <div class="wall">
    <svg id="wall" role="img" aria-label="The wall of nights">
      <g><Tiles/></g>
      <Labels/>
      if folding.is_lined_up { <PlumbLine/> }
      <g>
        for night in game.reef.past_risings() { <Rising night={night}/> }
      </g>
    </svg>
    <Edge/>
  </div>
}

view Tiles() {
  live batches = glaze.batches(game.round)
  live rattle = folding.rattle * folding.layout.short_row() * 0.16
  live painting = glaze.paint(@batches, folding.layout, game.leg.hue, @rattle, folding.frame_time)

  <rect
    class="grout"
    x={gutter - 3.0}
    y="-3"
    width={folding.layout.right_edge() - gutter + 6.0}
    height={folding.layout.height + 6.0}
    rx="5"
  />
  for i, coat in @painting.coats key i {
    glaze.Tint { hue, saturation, lightness } = coat.tint
    <path
      class="tiles"
      d={coat.tiles}
      fill="hsl({hue} {saturation}% {lightness}%)"
      stroke="hsl({hue} {saturation}% {lightness}%)"
    />
  }
  <path class="moons" d={@painting.moons}/>
  <path class="glints" d={@painting.glints}/>
}

view Labels() {
  for year in 0..=past_years {
    y = folding.layout.depth(year * year_length + year_length / 2)
    <text class="year" transform="translate(9 {y}) rotate(-90)">
      if year < past_years { "Year {year + 1}" } else { "Next year" }
    </text>
    <path class="tick" d="M0 {folding.layout.tile(year * year_length).y}H{gutter}"/>
  }
  for month in Month.all {
    night = first_blank + month.first_day
    if night <= game.round.today { continue }
    tile = folding.layout.tile(night)
    <text class="month" x={tile.x + 1.5} y={tile.middle().1}>{month.title.first_bytes(3)}</text>
  }
}

// The line stops short of next year, since following it down is the player's job.
view PlumbLine() {
  live length = folding.layout.past_height()

  <g class="plumb" transform="translate({folding.layout.x_of(game.reef.plumb_line())} 0)">
    <path class="glow" d="M0 0V{@length}"/>
    <path class="cord" d="M0 0V{@length}"/>
    <path class="bob" d="M0 {@length - 3.0}l6 7l-6 16l-6 -16z"/>
  </g>
}

view Rising(night: Night) {
  live tile = folding.layout.tile(night)
  live reach = @tile.width * 0.35 + 6.0

  <g class="rising" transform="translate({@tile.middle().0} {@tile.middle().1})">
    <g class="burst">
      for arm in 0..10 {
        outline = "M{@tile.width * 0.3} 0{shapes.squiggle(@reach)}"
        <g transform="rotate({arm * 36 + 10})">
          <path class="shadow" d={outline}/>
          <path class={if arm % 2 == 0 { "mint" } else { "coral" }} d={outline}/>
        </g>
      }
    </g>
    <rect
      x={-@tile.width / 2.0}
      y={-@tile.height / 2.0}
      width={@tile.width}
      height={@tile.height}
      rx="2"
    />
    <path class="mint" d="M{-@tile.width * 0.35} 0{shapes.squiggle(@tile.width * 0.7)}"/>
  </g>
}
