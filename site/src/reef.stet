// A reef is a rule whose past gives enough evidence to find its next rising.
import ./calendar { NextYearNight, Night, day_of, first_blank, past_years, slivers }
import ./evidence { Evidence }
import ./fold { crosses, offset_of }
import ./moon { LunarMonth, Moon }
import ./rule { Rule }

// The column keeps this far from the wall's edges, which would otherwise split it in two.
const margin = 2 * slivers

// The plumb line keeps this far inside the tile that it points to, so that it can be followed by
// eye.
const clearance = slivers / 5

// The rule is private, since it gives the next rising away.
pub type Reef { rule: Rule }
  claim is_fair(@rule)

fn evidence_for(rule: Rule) -> Evidence {
  Evidence {
    month: rule.moon.month,
    risings: List.filled_by(past_years, year => rule.rising(year)),
  }
}

// The next rising must hold no surprise, either in its date or in its place along the row. Its date
// can't even equal the earliest or the latest so far, since the moon's months differ by a night,
// and a second tile of the column could then fit too. Nor can it be within a night of any past
// date, or there would be no need to fold.
fn is_fair(rule: Rule) -> Bool {
  month = rule.moon.month
  next = rule.rising(past_years)
  seen = evidence_for(rule)
  margin <= offset_of(next, month) <= month - margin
    and seen.season().least < day_of(next) < seen.season().most
    and seen.risings.all(night => (day_of(night) - day_of(next)).abs() >= 2)
    and seen.offsets(month).has(offset_of(next, month))
    and clearance <= seen.plumb_line() - offset_of(next, month) <= slivers - clearance
}

// Returns none if the rule's past would leave a player guessing, or give the date away.
pub fn Reef.of(rule: Rule) -> Reef? {
  claim if result is some(reef) { reef.rule == rule }

  if is_fair(rule) { Reef { rule } } else { none }
}

pub fn Reef.month(self) -> LunarMonth { @rule.moon.month }

pub fn Reef.past_risings(self) -> List<Night> {
  claim result.size == past_years
  claim every year, night in result { night == @rule.rising(year) }

  // It has every rising that has happened, and nothing of next year.
  claim every night: Night {
    result.has(night) == (night < first_blank and @rule.rises_on(night))
  }

  List.filled_by(past_years, year => @rule.rising(year))
}

// This and `next_rising` are the answer to the puzzle, so package.stet says who may call them.
pub fn Reef.secret_rule(self) -> Rule { @rule }

pub fn Reef.next_rising(self) -> NextYearNight {
  claim every night: NextYearNight { @rule.rises_on(night) == (night == result) }

  // Copying a past rising's date misses by two nights or more.
  claim every night in @past_risings() { (day_of(night) - day_of(result)).abs() >= 2 }

  @rule.rising(past_years)
}

pub fn Reef.evidence(self) -> Evidence {
  claim result.month == @month() and result.risings == @past_risings()

  // At the lunar month, the plumb line passes through all the past risings.
  claim every year in 0..past_years { crosses(result.plumb_line(), @rule.rising(year), @month()) }
  claim result.scatter(@month()) < slivers

  // It never just grazes the next rising's tile.
  claim every slip in -200..200 {
    crosses(result.plumb_line() + slip, @next_rising(), @month())
  }

  prove every year in 0..past_years {
    (offset_of(@rule.rising(year), @month()) - offset_of(@next_rising(), @month())).abs() < slivers
  } by {
    like_moons_line_up(@rule.moon, @rule.rising(year), @next_rising())
  }

  // The past risings are less than a tile from each other too.
  prove every a in 0..past_years {
    every b in 0..past_years {
      offset_of(@rule.rising(a), @month()) - offset_of(@rule.rising(b), @month()) < slivers
    }
  } by {
    like_moons_line_up(@rule.moon, @rule.rising(a), @rule.rising(b))
  }

  evidence_for(@rule)
}

// On a wall that's folded at the lunar month, moons of one age are less than a tile apart.
proof fn like_moons_line_up(sky: Moon, a: Night, b: Night) {
  require sky.age(a) == sky.age(b) and slivers <= offset_of(b, sky.month) <= sky.month - slivers
  claim (offset_of(a, sky.month) - offset_of(b, sky.month)).abs() < slivers

  // The moon's phase is its tile's offset, shifted by the head start.
  prove sky.phase(b) == (offset_of(b, sky.month) + sky.head_start) % sky.month
}

// A player can always find the answer by eye. Of next year's tiles, exactly one is both under the
// plumb line and within the dates of the past risings, and the palolo rise on that one.
pub proof fn the_past_points_to_one_night(reef: Reef, night: NextYearNight) {
  spec seen = reef.evidence()
  claim (crosses(seen.plumb_line(), night, reef.month()) and seen.season().has(day_of(night)))
    == reef.rule.rises_on(night)

  // The past dates span less than a row.
  prove (seen.season().most - seen.season().least) * slivers < reef.month()

  // So any other tile under the line is too far from the next rising to be among them.
  proof fold.a_line_meets_a_row_once(seen.plumb_line(), night, reef.next_rising(), reef.month())
}

// Nor can a player be misled. Any rule that explains the past under this moon predicts that night.
pub proof fn every_explanation_agrees(reef: Reef, guess: Rule) {
  require guess.moon == reef.rule.moon
  require every year in 0..past_years { guess.rising(year) == reef.rule.rising(year) }
  claim guess.rising(past_years) == reef.next_rising()

  proof moon.ages_repeat_monthly(guess.moon, guess.rising(past_years), reef.next_rising())
}
