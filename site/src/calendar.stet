// The calendar of an invented reef: four remembered years and the one to come, with no leap days.

pub const year_length = 365
pub const past_years = 4
pub const first_blank = past_years * year_length
pub const night_count = first_blank + year_length
pub const last_night = night_count - 1

// Nights, years and the days of a year are all counted from zero.
pub type Night = Int where 0 <= it < night_count
pub type NextYearNight = Int where first_blank <= it < night_count
pub type Year = Int where 0 <= it <= past_years
pub type Day = Int where 0 <= it < year_length

// Neither a lunar month nor a row of the wall is a whole number of nights, so both are measured in
// slivers. A night has this many.
pub const slivers = 1000

pub table Month | title: Str  | first_day: Day {
  january       | "January"   | 0
  february      | "February"  | 31
  march         | "March"     | 59
  april         | "April"     | 90
  may           | "May"       | 120
  june          | "June"      | 151
  july          | "July"      | 181
  august        | "August"    | 212
  september     | "September" | 243
  october       | "October"   | 273
  november      | "November"  | 304
  december      | "December"  | 334
}

pub fn year_of(night: Night) -> Year { night / year_length }

pub fn day_of(night: Night) -> Day {
  claim night == year_of(night) * 365 + result

  night % year_length
}

pub fn month_of(day: Day) -> Month {
  Month.all.last_where(month => month.first_day <= day) else panic("January starts on day 0")
}

// Such as "14 October".
pub fn day_name(day: Day) -> Text {
  month = month_of(day)
  "{day - month.first_day + 1} {month.title}"
}

pub fn date(night: Night) -> Text { day_name(day_of(night)) }

// Such as "14 October, year 2".
pub fn full_date(night: Night) -> Text { "{date(night)}, year {year_of(night) + 1}" }
