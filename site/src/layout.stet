// Where the tiles of a folded wall go, in pixels. Next year's rows are taller, to make room for
// canoes.
import ./calendar { Night, first_blank, last_night, slivers, year_length }
import ./fold { Fold, offset_of, row_of }

// The share of the wall's height that goes to the past.
const past_share = 0.69

// The margin on the left, for the names of the years.
pub const gutter = 20.0

// The room that's kept for the handle on the widest wall.
const handle_width = 24.0

pub data Layout { fold: Fold, width: F64, height: F64 }

pub data Area { x: F64, y: F64, width: F64, height: F64 }

pub fn Area.middle(self) -> (F64, F64) { (@x + @width / 2.0, @y + @height / 2.0) }

// The last tile of a row can stick out past the fold, so there's room for one more than the widest.
pub fn Layout.tile_width(self) -> F64 {
  (@width - gutter - handle_width) / F64(fold.widest / slivers + 1)
}

pub fn Layout.x_of(self, offset: Int) -> F64 { gutter + F64(offset) / F64(slivers) * @tile_width() }

pub fn Layout.slivers_in(self, pixels: F64) -> i32 { whole(pixels / @tile_width() * F64(slivers)) }

pub fn Layout.right_edge(self) -> F64 { @x_of(@fold + slivers) }

pub fn Layout.past_height(self) -> F64 { @height * past_share }

fn Layout.past_rows(self) -> Int { row_of(first_blank, @fold) }

pub fn Layout.short_row(self) -> F64 { @past_height() / F64(@past_rows()) }

pub fn Layout.tall_row(self) -> F64 {
  (@height - @past_height()) / F64(row_of(last_night, @fold) + 1 - @past_rows())
}

pub fn Layout.tile(self, night: Night) -> Area {
  rows_down = row_of(night, @fold) - @past_rows()
  height = if rows_down < 0 { @short_row() } else { @tall_row() }
  y = @past_height() + F64(rows_down) * height
  Area { x: @x_of(offset_of(night, @fold)), y, width: @tile_width(), height }
}

pub fn Layout.night_at(self, x: F64, y: F64) -> Night? {
  down = y - @past_height()
  rows_down = down / (if down < 0.0 { @short_row() } else { @tall_row() })
  fold.night_at(whole(F64(@past_rows()) + rows_down), @slivers_in(x - gutter), @fold)
}

// How far down the wall a night is. This runs smoothly between rows, so labels don't pile up.
pub fn Layout.depth(self, night: Night) -> F64 {
  rows_down = F64(night * slivers) / F64(@fold) - F64(@past_rows())
  @past_height() + rows_down * (if rows_down < 0.0 { @short_row() } else { @tall_row() })
}

fn whole(number: F64) -> i32 { i32(number.floor().to_int_clamped(-1_000_000, 1_000_000)) }
