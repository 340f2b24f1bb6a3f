// Paints the wall. There are too many tiles to give each an element, so all those that share a
// glaze are drawn as one path.
import math { tau }
import ./calendar { Night, day_of, month_of, night_count, year_length }
import ./layout { Layout }
import ./round { Round }
import ./shapes { move_to, short }

const shades = 8
const seasons = 3

// A tile's little moon is one of this many stamps.
const stamps = 24

// A tile is paler under a brighter moon, and its hue drifts with the season. Next year's are bare
// clay, in two tones that tell the months apart. A storm's are all one grey. Haze hides the season
// as well as the moon, since its hue changes in the middle of a month.
pub type Glaze = fired(shade: Int, season: Int) | bare(is_odd_month: Bool) | stormy | hazy

// `nights` pairs each of a glaze's nights with its moon's stamp.
pub data Batch { glaze: Glaze, nights: List<(Night, Int?)> }

pub data Tint { hue: Int, saturation: Int, lightness: Int }
pub data Coat { tint: Tint, tiles: Text }
pub data Painting { coats: List<Coat> = [], moons: Text = "", glints: Text = "" }

pub fn batches(round: Round) -> List<Batch> {
  var found = Map<Glaze, List<(Night, Int?)>>()
  for night in 0..night_count {
    if round.is_stormy(night) {
      found.get_or_insert(:stormy, []).push((night, none))
    } else if round.is_hazy(night) {
      found.get_or_insert(:hazy, []).push((night, none))
    } else if round.sighting(night) is some(seen) {
      glaze = Glaze.fired(level(seen.light, shades), season_of(night))
      stamp = (level(seen.turn, 2 * stamps) + 1) / 2 % stamps
      found.get_or_insert(glaze, []).push((night, stamp))
    } else {
      found.get_or_insert(:bare(Int(month_of(day_of(night))) % 2 == 1), []).push((night, none))
    }
  }

  found.map((glaze, nights) => Batch { glaze, nights })
}

fn level(share: F64, levels: Int) -> Int {
  (share * F64(levels)).floor().to_int_clamped(0, levels - 1)
}

fn season_of(night: Night) -> Int {
  level((1.0 + (F64(day_of(night)) / F64(year_length) * tau).cos()) / 2.0, seasons)
}

fn tint_of(glaze: Glaze, hue: Int) -> Tint {
  match glaze {
    :fired(shade, season) => Tint {
      hue: hue + 7 * season - 2 * shade,
      saturation: 62 - shade,
      lightness: 15 + 6 * shade,
    }
    :bare(true) => Tint { hue: 44, saturation: 100, lightness: 98 }
    :bare(false) => Tint { hue: 39, saturation: 62, lightness: 87 }
    :stormy => Tint { hue: 0, saturation: 0, lightness: 46 }
    :hazy => Tint { hue: hue - 22, saturation: 44, lightness: 62 }
  }
}

// Each tile is shaken about its place by up to `rattle` pixels, to a beat of its own.
pub fn paint(all: [Batch], layout: Layout, hue: Int, rattle: F64, time: F64) -> Painting {
  (width, height) = (layout.tile_width(), layout.short_row())
  (short_tile, tall_tile) = (outline(width, height), outline(width, layout.tall_row()))
  glint = "m{short(1.8 - width / 2.0)} {short(1.6 - height / 2.0)}h{short(width * 0.2)}"
  radius = min(width, height) * 0.31
  moons = List.filled_by(stamps, stamp => shapes.lit_moon(radius, F64(stamp) / F64(stamps)))

  var painting = Painting {}
  for batch in all {
    var tiles = ""
    for (night, stamp) in batch.nights {
      area = layout.tile(night)
      (x, y) = area.middle()
      beat = time / 30.0 + F64(night * night % 61)
      start = move_to(x + rattle * (beat * 0.7).cos(), y + rattle * beat.sin())
      tiles.add(start + (if area.height > height { tall_tile } else { short_tile }))
      if stamp is some(index) {
        painting.moons.add(start + moons[index])
        painting.glints.add(start + glint)
      }
    }

    painting.coats.push(Coat { tint: tint_of(batch.glaze, hue), tiles })
  }

  painting
}

// This leaves room for the grout, and for the stroke that rounds a tile's corners.
fn outline(width: F64, height: F64) -> Text { shapes.slab(width - 2.7, height - 2.7) }
