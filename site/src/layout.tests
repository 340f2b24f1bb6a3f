// This makes the tiles 20 pixels wide, after a gutter of 20.
const sample = Layout { fold: 29_500, width: 904.0, height: 1000.0 }

test "the past's 49 rows and next year's 13 fill the wall" {
  expect sample.tile(30).x == 30.0 and sample.tile(30).y.is_near(690.0 / 49.0, 0.001)
  expect sample.tile(first_blank).y == 690.0
  expect sample.tile(last_night).y.is_near(1000.0 - 310.0 / 13.0, 0.001)
  expect sample.night_at(19.0, 5.0) is none and sample.night_at(100.0, 1001.0) is none
}

test "the middle of a tile belongs to its night" (night: Night, width: Fold, extra: u8) {
  layout = Layout { fold: width, width: 300.0 + 5.0 * F64(extra), height: 320.0 + F64(extra) }
  (x, y) = layout.tile(night).middle()
  expect layout.night_at(x, y) == night
  expect x < layout.right_edge() < layout.width and 0.0 < y < layout.height
}

test "wherever the plumb line hangs, each month's name is on the wall and clear of its bob" {
  (width, height) = each((304.0, 300.0), (904.0, 520.0), (1100.0, 1000.0))
  layout = Layout { fold: each(26_430, 27_270, 29_530, 34_870), width, height }
  for line in 0..layout.fold by 250 {
    for month in calendar.Month.all {
      night = first_blank + month.first_day
      (x, y) = (layout.name_x(night, line), layout.tile(night).middle().1)
      is_beside = x + 19.0 < layout.x_of(line) - 6.0 or x > layout.x_of(line) + 6.0
      is_below = y - 5.0 > layout.past_height() + 20.0
      expect (is_beside or is_below) and gutter <= x <= layout.right_edge() - 19.0
      if y > layout.past_height() + 30.0 { expect x == layout.name_x(night, none) }
    }
  }
}
