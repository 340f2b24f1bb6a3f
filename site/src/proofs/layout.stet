// The lemmas about rounding that layout.stet's proofs use.
part of layout

proof fn rows_stack(upper: Int, lower: Int, height: F64) {
  require -60 <= upper < lower <= 60 and 1.0 <= height <= 10_000.0
  claim F64(upper) * height + height <= F64(lower) * height + 1e-6
}

proof fn finds_the_column(layout: Layout, offset: Int, x: F64) {
  require fits_a_screen(layout) and 0 <= offset < fold.widest
  require layout.x_of(offset) + hair <= x <= layout.x_of(offset) + layout.tile_width() - hair
  claim offset <= layout.slivers_in(x - gutter) < offset + slivers

  across = (x - gutter) / layout.tile_width() * F64(slivers)

  // A hair is far more than the rounding, so the point is still within the tile's slivers.
  prove F64(offset) + 1e-5 <= across <= F64(offset) + 1000.0 - 1e-5
  rounds_down(across, offset, offset + slivers)
}

proof fn finds_the_row(top: F64, rows_above: Int, rows_down: Int, height: F64, y: F64) {
  require 0.0 <= top <= 100_000.0 and 1.0 <= height <= 10_000.0
  require 0 <= rows_above <= 60 and -60 <= rows_down <= 60
  require top + F64(rows_down) * height + hair <= y <= top + F64(rows_down) * height + height - hair
  claim (y - top < 0.0) == (rows_down < 0)
  claim whole(F64(rows_above) + (y - top) / height) == rows_above + rows_down

  prove -1_000_000.0 <= y <= 1_000_000.0
  prove F64(rows_down) + 1e-8 <= (y - top) / height <= F64(rows_down) + 1.0 - 1e-8
  prove F64(rows_above + rows_down)
    <= F64(rows_above) + (y - top) / height
    < F64(rows_above + rows_down) + 1.0
}

proof fn rounds_down(number: F64, least: Int, limit: Int) {
  require 0 <= least <= limit <= 100_000 and F64(least) <= number < F64(limit)
  claim least <= whole(number) < limit
}
