// Where the tiles of a folded wall go, in pixels. Next year's rows are taller, to make room for
// canoes.
import ./calendar { Night, first_blank, last_night, slivers, year_length }
import ./fold { Fold, offset_of, row_of }

part proofs/layout

// The share of the wall's height that goes to the past.
const past_share = 0.69

// The margin on the left, for the names of the years.
pub const gutter = 20.0

// The room that's kept for the handle on the widest wall.
const handle_width = 24.0

// The room that a month's name takes. The plumb line's bob hangs this far into next year.
const name_width = 19.0
const name_height = 11.0
pub const bob_width = 12.0
pub const bob_depth = 20.0

pub data Layout { fold: Fold, width: F64, height: F64 }

pub data Area { x: F64, y: F64, width: F64, height: F64 }

pub fn Area.middle(self) -> (F64, F64) { (@x + @width / 2.0, @y + @height / 2.0) }

// The last tile of a row can stick out past the fold, so there's room for one more than the widest.
pub fn Layout.tile_width(self) -> F64 {
  (@width - gutter - handle_width) / F64(fold.widest / slivers + 1)
}

pub fn Layout.x_of(self, offset: Int) -> F64 { gutter + F64(offset) / F64(slivers) * @tile_width() }

pub fn Layout.slivers_in(self, pixels: F64) -> i32 { whole(pixels / @tile_width() * F64(slivers)) }

pub fn Layout.right_edge(self) -> F64 { @x_of(@fold + slivers) }

pub fn Layout.past_height(self) -> F64 { @height * past_share }

fn Layout.past_rows(self) -> Int {
  claim 34 <= result <= 60

  row_of(first_blank, @fold)
}

fn Layout.tall_rows(self) -> Int {
  claim 8 <= result <= 17

  row_of(last_night, @fold) + 1 - @past_rows()
}

pub fn Layout.short_row(self) -> F64 {
  claim if fits_a_screen(self) {
    1.0 <= result <= 10_000.0 and (result * F64(@past_rows()) - @past_height()).abs() <= 1e-6
  }

  @past_height() / F64(@past_rows())
}

pub fn Layout.tall_row(self) -> F64 {
  claim if fits_a_screen(self) {
    1.0 <= result <= 10_000.0
      and (@past_height() + result * F64(@tall_rows()) - @height).abs() <= 1e-6
  }

  (@height - @past_height()) / F64(@tall_rows())
}

pub fn Layout.tile(self, night: Night) -> Area {
  rows_down = row_of(night, @fold) - @past_rows()
  height = if rows_down < 0 { @short_row() } else { @tall_row() }
  y = @past_height() + F64(rows_down) * height
  Area { x: @x_of(offset_of(night, @fold)), y, width: @tile_width(), height }
}

pub fn Layout.night_at(self, x: F64, y: F64) -> Night? {
  down = y - @past_height()
  rows_down = down / (if down < 0.0 { @short_row() } else { @tall_row() })
  fold.night_at(whole(F64(@past_rows()) + rows_down), @slivers_in(x - gutter), @fold)
}

// How far down the wall a night is. This runs smoothly between rows, so labels don't pile up.
pub fn Layout.depth(self, night: Night) -> F64 {
  rows_down = F64(night * slivers) / F64(@fold) - F64(@past_rows())
  @past_height() + rows_down * (if rows_down < 0.0 { @short_row() } else { @tall_row() })
}

// Where the name of the month that starts on `night` begins. It steps aside from the bob of a plumb
// line, and onto its own month's tiles if there's room.
pub fn Layout.name_x(self, night: Night, plumb_line: Int?) -> F64 {
  tile = @tile(night)
  furthest = @right_edge() - name_width
  x = min(tile.x + 1.5, furthest)
  line = @x_of(plumb_line else return x)
  reach = bob_width / 2.0 + 2.0
  (before, after) = (line - reach - name_width, line + reach)
  is_below = tile.middle().1 - name_height / 2.0 > @past_height() + bob_depth + 1.0
  if is_below or x <= before or x >= after { return x }
  if after <= furthest { after } else { before }
}

fn whole(number: F64) -> i32 { i32(number.floor().to_int_clamped(-1_000_000, 1_000_000)) }

// The sizes of wall that the claims cover, which are far beyond any screen's at both ends.
spec fn fits_a_screen(layout: Layout) -> Bool {
  100.0 <= layout.width <= 100_000.0 and 100.0 <= layout.height <= 100_000.0
}

// The part of a pixel that the claims allow for rounding.
const hair = 0.001

// At any fold and any size, a later night is drawn wholly to the right of an earlier one in the
// same row, or else wholly below it.
pub proof fn draws_in_order(layout: Layout, earlier: Night, later: Night) {
  require fits_a_screen(layout) and earlier < later

  spec a = layout.tile(earlier)
  spec b = layout.tile(later)
  claim a.width >= 1.0 and a.height >= 1.0
  claim if row_of(earlier, layout.fold) == row_of(later, layout.fold) {
    a.y == b.y and a.x + a.width <= b.x + hair
  } else {
    a.y + a.height <= b.y + hair
  }

  fold.keeps_the_order(earlier, later, layout.fold)
  upper = row_of(earlier, layout.fold) - layout.past_rows()
  lower = row_of(later, layout.fold) - layout.past_rows()
  prove -60 <= upper <= lower <= 60
  if upper < lower {
    if upper < 0 <= lower {
      rows_stack(upper, 0, a.height)
      prove a.y + a.height <= layout.past_height() + 0.0001
      prove layout.past_height() <= b.y + 0.0001
    } else {
      rows_stack(upper, lower, a.height)
      prove a.y + a.height <= b.y + hair
    }
  }
}

pub proof fn stays_on_the_wall(layout: Layout, night: Night) {
  require fits_a_screen(layout)

  spec tile = layout.tile(night)
  claim gutter <= tile.x and tile.x + tile.width <= layout.right_edge() + hair
  claim layout.right_edge() + handle_width <= layout.width + hair
  claim -hair <= tile.y and tile.y + tile.height <= layout.height + hair

  if night < last_night { fold.keeps_the_order(night, last_night, layout.fold) }
  rows_down = row_of(night, layout.fold) - layout.past_rows()
  prove -layout.past_rows() <= rows_down < layout.tall_rows()
  prove F64(rows_down) + F64(layout.past_rows()) >= 0.0
  prove layout.past_height() + F64(rows_down) * layout.short_row() >= -hair
  if rows_down >= 0 { rows_stack(-1, rows_down, layout.tall_row()) }
}

// A tap anywhere inside a tile picks the night that's drawn there.
pub proof fn a_tap_finds_its_tile(layout: Layout, night: Night, x: F64, y: F64) {
  require fits_a_screen(layout)
  require is_inside(layout.tile(night), x, y)
  claim layout.night_at(x, y) == some(night)

  finds_the_column(layout, offset_of(night, layout.fold), x)
  finds_the_row(
    layout.past_height(),
    layout.past_rows(),
    row_of(night, layout.fold) - layout.past_rows(),
    layout.tile(night).height,
    y,
  )
}

spec fn is_inside(area: Area, x: F64, y: F64) -> Bool {
  area.x + hair <= x <= area.x + area.width - hair
    and area.y + hair <= y <= area.y + area.height - hair
}
