// A reef is a rule whose past gives enough evidence to find its next rising.
import ./calendar { NextYearNight, Night, Year, day_of, first_blank, past_years, slivers }
import ./evidence { Evidence, scatter_of }
import ./fold { Fold, crosses, offset_of }
import ./hazards { Hazards }
import ./moon { LunarMonth, Moon }
import ./rule { Rule }

// The column keeps this far from the wall's edges, which would otherwise split it in two.
const margin = 2 * slivers

// The plumb line keeps this far inside the tile that it points to, so that it can be followed by
// eye.
const clearance = slivers / 5

// The palolo's season and the jellyfish's open at least this many days apart. Each lasts a month.
const seasons_apart = 45

// The rule is private, since it gives the next rising away. So are the hazards, which tell glows
// from risings.
pub type Reef { rule: Rule, hazards: Hazards }
  claim is_fair(@rule, @hazards)

fn past_of(rule: Rule) -> List<Night> {
  [rule.rising(0), rule.rising(1), rule.rising(2), rule.rising(3)]
}

// Returns none unless the storms, if there are any, hide exactly one rising.
fn evidence_for(rule: Rule, hazards: Hazards) -> Evidence? {
  risings = past_of(rule).filter(night => not hazards.is_stormy(night))
  wanted = if hazards.storms.is_empty() { past_years } else { past_years - 1 }
  if risings.size == wanted { Evidence { month: rule.moon.month, risings } } else { none }
}

// The next rising must hold no surprise, either in its date or in its place along the row. Its date
// can't even equal the earliest or the latest that was seen, since the moon's months differ by a
// night, and a second tile of the column could then fit too. Nor can it be within a night of any
// past date, or there would be no need to fold. The plumb line has to pass through a hidden rising
// too, since the catch uncovers it.
fn is_fair(rule: Rule, hazards: Hazards) -> Bool {
  month = rule.moon.month
  next = rule.rising(past_years)
  seen = evidence_for(rule, hazards) else return false
  margin <= offset_of(next, month) <= month - margin
    and seen.season().least < day_of(next) < seen.season().most
    and past_of(rule).all(night => (day_of(night) - day_of(next)).abs() >= 2)
    and seen.offsets(month).has(offset_of(next, month))
    and clearance <= seen.plumb_line() - offset_of(next, month) <= slivers - clearance
    and past_of(rule).all(night => crosses(seen.plumb_line(), night, month))
    and are_fair_decoys(rule, hazards)
}

// Jellyfish stand in a column at their own moon's width, where the wall's edge has to be able to
// rest. At the lunar month they don't even make a rough one.
fn are_fair_decoys(rule: Rule, hazards: Hazards) -> Bool {
  jellyfish = hazards.jellyfish else return true
  (month, width) = (rule.moon.month, jellyfish.moon.month)
  glows = hazards.glows()
  (jellyfish.opening - rule.opening).abs() >= seasons_apart
    and not glows.any(night => hazards.is_stormy(night))
    and fold.settle(width, month) == width
    and scatter_of(glows, width) < slivers
    and scatter_of(glows, month) >= 3 * slivers
}

// Returns none if what's seen of the past would leave a player guessing, or give the date away.
pub fn Reef.of(rule: Rule, hazards: Hazards = Hazards {}) -> Reef? {
  claim if result is some(reef) { reef.rule == rule and reef.hazards == hazards }

  if is_fair(rule, hazards) { Reef { rule, hazards } } else { none }
}

pub fn Reef.month(self) -> LunarMonth { @rule.moon.month }

pub fn Reef.past_risings(self) -> List<Night> {
  claim result.size == past_years
  claim every year, night in result { night == @rule.rising(year) }

  // It has every rising that has happened, and nothing of next year.
  claim every night: Night {
    result.has(night) == (night < first_blank and @rule.rises_on(night))
  }

  past_of(@rule)
}

// The seen risings and the glows, in the order of time, which doesn't tell one kind from the other.
pub fn Reef.marks(self) -> List<Night> {
  claim every night: Night {
    result.has(night) == (@evidence().risings.has(night) or @hazards.glows_on(night))
  }

  claim result.size >= 3 and every i in 1..result.size { result[i - 1] <= result[i] }

  (@evidence().risings + @hazards.glows()).sorted()
}

// This and `next_rising` are the answer to the puzzle, so package.stet says who may call them.
pub fn Reef.secret_rule(self) -> Rule { @rule }

pub fn Reef.hazards(self) -> read Hazards { @hazards }

pub fn Reef.next_rising(self) -> NextYearNight {
  claim every night: NextYearNight { @rule.rises_on(night) == (night == result) }

  // Copying a past rising's date misses by two nights or more.
  claim every night in @past_risings() { (day_of(night) - day_of(result)).abs() >= 2 }

  @rule.rising(past_years)
}

pub fn Reef.evidence(self) -> Evidence {
  // It has the risings that no storm hid, in order, and nothing else.
  claim result.month == @month()
  claim every night: Night {
    result.risings.has(night)
      == (night < first_blank and @rule.rises_on(night) and not @hazards.is_stormy(night))
  }

  claim every i in 1..result.risings.size { result.risings[i - 1] < result.risings[i] }

  // Storms hide exactly one.
  claim result.risings.size == if @hazards.storms.is_empty() { 4 } else { 3 }

  // At the lunar month, the plumb line passes through all the past risings.
  claim every year in 0..past_years { crosses(result.plumb_line(), @rule.rising(year), @month()) }
  claim result.scatter(@month()) < slivers

  // It never just grazes the next rising's tile.
  claim every slip in -200..200 {
    crosses(result.plumb_line() + slip, @next_rising(), @month())
  }

  prove every year in 0..past_years {
    (offset_of(@rule.rising(year), @month()) - offset_of(@next_rising(), @month())).abs() < slivers
  } by {
    like_moons_line_up(@rule.moon, @rule.rising(year), @next_rising())
  }

  // The past risings are less than a tile from each other too.
  prove every a in 0..past_years {
    every b in 0..past_years {
      offset_of(@rule.rising(a), @month()) - offset_of(@rule.rising(b), @month()) < slivers
    }
  } by {
    like_moons_line_up(@rule.moon, @rule.rising(a), @rule.rising(b))
  }

  evidence_for(@rule, @hazards) else panic("a fair reef has its evidence")
}

// On a wall that's folded at the lunar month, moons of one age are less than a tile apart.
proof fn like_moons_line_up(sky: Moon, a: Night, b: Night) {
  require sky.age(a) == sky.age(b) and slivers <= offset_of(b, sky.month) <= sky.month - slivers
  claim (offset_of(a, sky.month) - offset_of(b, sky.month)).abs() < slivers

  // The moon's phase is its tile's offset, shifted by the head start.
  prove sky.phase(b) == (offset_of(b, sky.month) + sky.head_start) % sky.month
}

// A player can always find the answer by eye. Of next year's tiles, exactly one is both under the
// plumb line and within the dates of the seen risings, and the palolo rise on that one.
pub proof fn the_past_points_to_one_night(reef: Reef, night: NextYearNight) {
  spec seen = reef.evidence()
  claim (crosses(seen.plumb_line(), night, reef.month()) and seen.season().has(day_of(night)))
    == reef.rule.rises_on(night)

  // The past dates span less than a row.
  prove (seen.season().most - seen.season().least) * slivers < reef.month()

  // So any other tile under the line is too far from the next rising to be among them.
  proof fold.a_line_meets_a_row_once(seen.plumb_line(), night, reef.next_rising(), reef.month())
}

// Nor can a player be misled. Any rule that explains the seen risings under this moon predicts that
// night.
pub proof fn every_explanation_agrees(reef: Reef, guess: Rule) {
  require guess.moon == reef.rule.moon
  require every night in reef.evidence().risings { guess.rises_on(night) }
  claim guess.rising(past_years) == reef.next_rising()

  // The guess has the right age, and its season has opened by the earliest date and lasts to the
  // latest.
  spec seen = reef.evidence()
  prove guess.age == reef.rule.age by {
    prove guess.rises_on(seen.risings[0]) and reef.rule.rises_on(seen.risings[0])
  }

  prove guess.opening <= seen.season().least
  prove (seen.season().most - guess.opening) * slivers < reef.month()
  proof moon.ages_repeat_monthly(guess.moon, guess.rising(past_years), reef.next_rising())
}

// The jellyfish are never in a storm or in the palolo's season, and they line up at a wrong width.
pub proof fn jellyfish_are_decoys(reef: Reef) {
  require reef.hazards.jellyfish is not none

  spec glows = reef.hazards.glows()
  claim every glow in glows { not reef.hazards.is_stormy(glow) }
  claim (every glow in glows {
    every year: Year { day_of(glow) < day_of(reef.rule.rising(year)) }
  })
    or (every glow in glows {
      every year: Year { day_of(glow) > day_of(reef.rule.rising(year)) }
    })

  claim not stand_in_a_column(glows, reef.month())
  claim any width: Fold {
    width != reef.month()
      and fold.settle(width, reef.month()) == width
      and stand_in_a_column(glows, width)
  }
}

spec fn stand_in_a_column(nights: [Night], width: Fold) -> Bool {
  every a in nights {
    every b in nights { offset_of(a, width) - offset_of(b, width) < slivers }
  }
}
