// A moon that waxes and wanes at a perfectly steady pace.
import math { tau }
import ./calendar { Night, last_night, slivers }

pub type LunarMonth = Int where 26 * slivers <= it <= 36 * slivers

// `head_start` is how far through its month the moon is on the first night, in slivers.
pub data Moon { month: LunarMonth, head_start: Int } where 0 <= head_start < month

// The slivers that have passed since the moon was last new.
pub fn Moon.phase(self, night: Night) -> Int { (night * slivers + @head_start) % @month }

// The whole nights that have passed since the moon was last new.
pub fn Moon.age(self, night: Night) -> Int {
  claim result * slivers <= @phase(night) < (result + 1) * slivers

  @phase(night) / slivers
}

// How far through its month the moon is, where 0 is new and 0.5 is full.
pub fn Moon.turn(self, night: Night) -> F64 {
  claim 0.0 <= result < 1.0 and (result * F64(@month) - F64(@phase(night))).abs() <= 1e-6

  F64(@phase(night)) / F64(@month)
}

// How much of the moon's face is lit, from 0 to 1.
pub fn Moon.light(self, night: Night) -> F64 { (1.0 - (@turn(night) * tau).cos()) / 2.0 }

pub fn Moon.shape_name(self, night: Night) -> Text { shape_at(@phase(night) * 100 / @month) }

table shape_at(percent: Int) -> Str {
  4..=19  => "waxing crescent"
  20..=29 => "first quarter"
  30..=45 => "waxing gibbous"
  46..=53 => "full"
  54..=69 => "waning gibbous"
  70..=79 => "last quarter"
  80..=95 => "waning crescent"
  else    => "new"
}

// Each night the moon is one night older, and it starts again only when its month is up.
pub proof fn ages_steadily(moon: Moon, night: Night) {
  require night < last_night
  claim moon.phase(0) == moon.head_start
  claim if moon.phase(night) + slivers < moon.month {
    moon.phase(night + 1) == moon.phase(night) + slivers
      and moon.age(night + 1) == moon.age(night) + 1
  } else {
    moon.phase(night + 1) == moon.phase(night) + slivers - moon.month and moon.age(night + 1) == 0
  }
}

pub proof fn ages_repeat_monthly(moon: Moon, a: Night, b: Night) {
  claim if a != b and moon.age(a) == moon.age(b) { ((a - b).abs() + 1) * slivers > moon.month }
}
