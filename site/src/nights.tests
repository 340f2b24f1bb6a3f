// Tests name a night by its date, as the page does. This shares no sums with calendar.stet, so
// that a slip there can't cancel itself out.
import ./calendar { Night }

const months = [
  ("January", 31), ("February", 28), ("March", 31), ("April", 30), ("May", 31), ("June", 30),
  ("July", 31), ("August", 31), ("September", 30), ("October", 31), ("November", 30),
  ("December", 31),
]

// Reads a date such as "23 October, year 2". One with no year is next year's.
pub fn night_of(date: Str) -> Night {
  (day_and_month, written_year) = date.cut_text(", year ")
  (written_day, some(name)) = day_and_month.cut(' ') else panic("a date has a day and a month")
  year = (written_year else "5").to_int() else panic("a year is a number")
  day = written_day.to_int() else panic("a day is a number")
  month = months.find_where(((title, _)) => title == name) else panic("there's no such month")
  if not (1 <= day <= months[month].1) { panic("there's no such day") }
  (year - 1) * 365 + months[..month].sum(((_, days)) => days) + day - 1
}

pub fn nights_of(dates: [Str]) -> List<Night> { dates.map(date => night_of(date)) }

// Each night of some spells, which are given by their first and last dates.
pub fn nights_during(spells: [(Str, Str)]) -> List<Night> {
  spells.flat_map(((first, last)) => {
    start = night_of(first)
    List.filled_by(night_of(last) - start + 1, later => Night(start + later))
  })
}

test night_of {
  "1 January, year 1"   => 0
  "23 October, year 2"  => 660
  "31 December, year 4" => 1459
  "1 January"           => 1460
  "21 October"          => 1753
  "31 December, year 5" => 1824
}

expect nights_during([("30 January, year 1", "1 February, year 1"), ("1 January", "1 January")])
  == [29, 30, 31, 1460]
