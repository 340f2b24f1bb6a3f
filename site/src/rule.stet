// The one steady rule that a reef's palolo follow: each year they rise on the first night of their
// season on which the moon is the right age.
import ./calendar { Night, Year, slivers, year_length, year_of }
import ./moon { Moon }

// Even the shortest month has a night of each of these ages.
pub type Age = Int where 0 <= it <= 25

// The day on which the season opens. It leaves room for a whole month before the year ends.
pub type Opening = Int where 0 <= it <= 320

pub data Rule { moon: Moon, age: Age, opening: Opening }

pub fn Rule.is_right_moon(self, night: Night) -> Bool { @moon.age(night) == @age }

pub fn Rule.season_start(self, year: Year) -> Night { year * year_length + @opening }

pub fn Rule.rising(self, year: Year) -> Night {
  claim result >= @season_start(year) and @is_right_moon(result)
  claim every night in @season_start(year)..result { not @is_right_moon(night) }

  // No year goes without its rising, and the worms wait less than a month for their moon.
  claim year_of(result) == year
  claim (result - @season_start(year)) * slivers < @moon.month

  start = @season_start(year)
  if @is_right_moon(start) { return start }
  wait = (@age * slivers - @moon.phase(start)).floor_mod(@moon.month)
  start + wait.ceil_div(slivers)
}

pub fn Rule.rises_on(self, night: Night) -> Bool { @rising(year_of(night)) == night }
