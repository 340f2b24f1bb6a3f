test "at 29.5 nights a row, the tiles lie like bricks" {
  places = [0, 29, 30, 58, 59].map(night => (row_of(night, 29_500), offset_of(night, 29_500)))
  expect places == [(0, 0), (0, 29_000), (1, 500), (1, 28_500), (2, 0)]
}

test "there's no night in the gap before a row, or off the wall" {
  expect night_at(1, 500, 29_500) == 30
  expect night_at(1, 499, 29_500) is none
  expect night_at(0, 30_000, 29_500) is none
  expect night_at(0, -1, 29_500) is none
  expect night_at(62, 5_000, 29_500) is none
}

test "the edge snaps to the month from nearby, and stops at the ends" {
  expect [29_200, 29_300, 29_800, 29_900].map(wanted => settle(wanted, 29_530))
    == [29_200, 29_530, 29_530, 29_900]
  expect settle(-5, 29_530) == 24_000 and settle(99_000, 29_530) == 42_000
}
