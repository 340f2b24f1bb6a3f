import ./calendar { date, day_name, first_blank, night_count }
import ./nights { night_of, nights_of }

// These are the first three risings of voyage 7's Plum Shoals.
const three = Evidence {
  month: 27_270,
  risings: nights_of(["15 November, year 1", "2 December, year 2", "22 November, year 3"]),
}

test "three risings give a season, a column and one night" {
  expect [three.season().least, three.season().most].map(day_name) == ["15 November", "2 December"]
  expect three.latest() == night_of("22 November, year 3")
  expect three.scatter(27_270) == 710 and three.plumb_line() == 18_885
  for night in first_blank..night_count {
    expect three.points_to(night) == (date(night) == "28 November")
  }
}

test "risings that are evenly spaced also line up at a wrong width" {
  expect not three.has_false_column()
  risings = nights_of(["23 October, year 2", "12 October, year 3", "1 October, year 4"])
  expect Evidence { month: 29_530, risings }.has_false_column()
}
