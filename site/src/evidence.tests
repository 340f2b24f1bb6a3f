import ./calendar { date, first_blank, night_count }

// These are the first three risings of voyage 7's Plum Shoals.
const three = Evidence { month: 27_270, risings: [318, 700, 1055] }

test "three risings give a season, a column and one night" {
  expect three.season() == Span { least: 318, most: 335 } and three.latest() == 1055
  expect three.scatter(27_270) == 710 and three.plumb_line() == 18_885
  for night in first_blank..night_count {
    expect three.points_to(night) == (date(night) == "28 November")
  }
}

test "risings that are evenly spaced also line up at a wrong width" {
  expect not three.has_false_column()
  expect Evidence { month: 29_530, risings: [660, 1014, 1368] }.has_false_column()
}
