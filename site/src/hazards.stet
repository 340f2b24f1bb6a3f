// What gets in the way of reading a reef's past. Next year has none of it.
import ./calendar { Day, Night, day_of, first_blank, past_years, year_length, year_of }
import ./rule { Rule }

// A storm blows itself out within its year.
pub data Storm { first: Day, nights: Int }
  where 30 <= nights <= 45 and first + nights <= year_length

// `storms` has one for each past year, or none at all. Jellyfish keep to the same kind of rule as
// the palolo, but their moon isn't the one in the sky.
pub data Hazards { storms: List<Storm> = [], jellyfish: Rule? = none, has_haze: Bool = false }
  where storms.is_empty() or storms.size == past_years

pub fn Hazards.is_stormy(self, night: Night) -> Bool {
  claim if result { night < first_blank }

  storm = @storms.get(year_of(night)) else return false
  storm.first <= day_of(night) < storm.first + storm.nights
}

pub fn Hazards.glows_on(self, night: Night) -> Bool {
  rule = @jellyfish else return false
  night < first_blank and rule.rises_on(night)
}

// The nights on which the jellyfish glowed.
pub fn Hazards.glows(self) -> List<Night> {
  claim every night: Night { result.has(night) == @glows_on(night) }

  // If there are any, they glow once in each past year.
  claim result.size == if @jellyfish is none { 0 } else { past_years }
  claim every year, night in result { year_of(night) == year }

  rule = @jellyfish else return []
  List.filled_by(past_years, year => rule.rising(year))
}
