import ./calm_sea
import ./fold
import ./helpers { point }
import ./nights { night_of, nights_during }
import ./open_sea

// `look` is a tile's color, or a moon's outline.
data Mark { x: F64, y: F64, look: Text }

fn marks(path: Str) -> List<Mark> {
  path.split('M').list()[1..].map(piece => {
    (place, outline) = piece.cut('m')
    (x, y) = point(place)
    Mark { x, y, look: "m{outline else panic("each piece has an outline")}" }
  })
}

fn in_reading_order(all: [Mark]) -> List<Mark> {
  all.sorted_by(mark => (mark.y.ordered_bits(), mark.x.ordered_bits()))
}

fn painted_tiles(painting: Painting) -> List<Mark> {
  in_reading_order(painting.coats.flat_map(coat => {
    color = "{coat.tint}"
    marks(coat.tiles).map(mark => Mark { ..mark, look: color })
  }))
}

test "at each tenth of a night's width, every night is painted in its place, with its own glaze and moon" {
  set_time_limit(120s)
  round = Round(calm_sea.invent(7, :third))
  all = batches(round)
  widest = Layout { fold: fold.widest, width: 904.0, height: 520.0 }
  glazes = painted_tiles(paint(all, widest, 200, 0.0, 0.0)).map(tile => tile.look)
  turns = List.filled_by(1460, night => round.sighting(night)?.turn else panic("it's in the past"))
  for width in fold.narrowest..=fold.widest by fold.notch {
    wall = Layout { ..widest, fold: width }
    painting = paint(all, wall, 200, 0.0, 0.0)
    (tiles, moons) = (painted_tiles(painting), in_reading_order(marks(painting.moons)))
    expect tiles.size == 1825 and moons.size == 1460
    for night, tile in tiles {
      expect wall.night_at(tile.x, tile.y) == night and tile.look == glazes[night]
    }

    outlines =
      List.filled_by(24, stamp => shapes.lit_moon(wall.short_row() * 0.31, F64(stamp) / 24.0))
    for night, moon in moons {
      expect moon.x == tiles[night].x and moon.y == tiles[night].y
      expect moon.look == outlines[(turns[night] * 24.0).round().to_int_clamped() % 24]
    }
  }
}

const stormy_nights = nights_during([
  ("14 January, year 1", "25 February, year 1"),
  ("3 May, year 2", "7 June, year 2"),
  ("30 October, year 3", "1 December, year 3"),
  ("8 May, year 4", "6 June, year 4"),
])

test "at Grey Atoll, the past is painted just as haze and storms, and next year has neither" {
  var round = Round(open_sea.invent(7, :last), has_line: each(false, true))
  round.launch(1)
  round.count_down()
  for _ in 0..100 { round.pass_night() }
  (new_year, today) = (night_of("1 January"), night_of("10 April"))
  for batch in batches(round) {
    for (night, stamp) in batch.nights {
      is_stormy = stormy_nights.has(night)
      expect (batch.glaze == :stormy) == is_stormy
      expect (batch.glaze == :hazy) == (night < new_year and not is_stormy)
      expect (stamp is not none) == (new_year <= night <= today)
    }
  }
}
