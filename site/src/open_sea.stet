// The reefs of a voyage on the open sea, which are invented from its number.
import random { Rng }
import ./atlas { Leg }
import ./calendar { Night, day_of, past_years, slivers, year_length }
import ./fold
import ./hazards { Hazards, Storm }
import ./moon { LunarMonth }
import ./reef { Reef }
import ./rule { Rule }
import ./streams

// Under each of these, three risings are often enough, whichever is hidden. None is a moon of the
// calm sea. A link picks its moons by their places here, so adding or moving one changes old links.
const months: List<LunarMonth> = [26_430, 27_330, 28_530, 30_970, 31_570, 32_730, 33_630, 34_530]

const tries = 1000

// Each leg has a spare reef, in case no draw is fair. Its moon is its own, so that no other leg can
// have it. They're made as the page is built, so a bad one can't reach a player.
const spares: List<OpenReef> = [
  spare_reef(:home, 27_770), spare_reef(:second, 29_870), spare_reef(:third, 32_370),
  spare_reef(:last, 34_470),
]

// Nothing here announces the true column, so even a rough one at another width would mislead.
const rough_column = slivers * 3 / 2

type OpenReef = Reef where not it.evidence().has_false_column(gap: rough_column)

fn has_storms(leg: Leg) -> Bool { leg is :second | :last }

fn has_jellyfish(leg: Leg) -> Bool { leg is :third | :last }

fn spare_reef(leg: Leg, month: LunarMonth) -> OpenReef {
  draw(0, leg, month) else panic("a spare reef's moon has to have a fair rule")
}

pub fn invent(voyage: Int, leg: Leg) -> Reef {
  // Any number that a link gives has its reefs.
  claim never panics
  claim terminates
  claim suits(result, leg)

  draw(voyage, leg, shuffled_months(voyage)[Int(leg)]) else spares[Int(leg)]
}

spec fn suits(reef: Reef, leg: Leg) -> Bool {
  hazards = reef.hazards()
  (hazards.storms.size == 4, hazards.jellyfish is not none, hazards.has_haze) == match leg {
    :home => (false, false, false)
    :second => (true, false, false)
    :third => (false, true, false)
    :last => (true, true, true)
  }
    and every wanted: Int {
      // Wherever the edge comes to rest, the seen risings stand in a column only at the lunar
      // month.
      width = fold.settle(wanted, reef.month())
      scatter = reef.evidence().scatter(width)
      if width == reef.month() { scatter < 1000 } else { scatter >= 1500 }
    }
}

// Draws rules and hazards until they make a fair reef, which takes a few dozen tries at most legs.
fn draw(voyage: Int, leg: Leg, month: LunarMonth) -> Reef? {
  claim if result is some(reef) { reef.month() == month and suits(reef, leg) }

  var rng = streams.start(voyage, :open_reef(leg))
  for _ in 0..tries {
    rule = atlas.strange_rule(month, edit rng)
    hazards = Hazards {
      storms: if has_storms(leg) { draw_storms(rule, edit rng) } else { [] },
      jellyfish: if has_jellyfish(leg) { draw_jellyfish(month, edit rng) } else { none },
      has_haze: leg == :last,
    }

    // A storm that began with its year could run on from the one before, and look like one long
    // one.
    if hazards.storms.any(storm => storm.first == 0) { continue }
    found = Reef.of(rule, hazards: hazards) else continue
    if not found.evidence().has_false_column(gap: rough_column) { return found }
  }

  none
}

fn draw_storms(rule: Rule, edit rng: Rng) -> List<Storm> {
  claim result.size == past_years

  hidden = rng.below(past_years)
  List.filled_by(past_years, year => {
    draw_storm(if year == hidden { rule.rising(year) } else { none }, edit rng)
  })
}

// The night that it has to cover may be anywhere in it, so that its place doesn't tell which.
fn draw_storm(covered: Night?, edit rng: Rng) -> Storm {
  nights = rng.between(30, 45)
  latest = year_length - nights
  night = covered else return Storm { first: rng.between(0, latest), nights }
  Storm {
    first: rng.between(max(day_of(night) - nights + 1, 0), min(day_of(night), latest)),
    nights,
  }
}

// Their width is one that the buttons meet on the way down from the opening fold. Those step by
// halves of a night, and then from the month once they've snapped to it.
fn draw_jellyfish(month: LunarMonth, edit rng: Rng) -> Rule {
  half = rng.between(53, 72) * fold.step
  below = fold.settle(month - (month - half) / fold.step * fold.step, month)
  atlas.strange_rule(if half > month { half } else { below }, edit rng)
}

// The legs share one shuffle, so that no two of them have the same moon.
fn shuffled_months(voyage: Int) -> List<LunarMonth> {
  claim result.size == Leg.all.size
  claim every i, a in result {
    months.has(a) and every j, b in result { i == j or a != b }
  }

  claim never panics
  claim terminates

  var rng = streams.start(voyage, :open_moons)
  rng.sample(months, Leg.all.size)
}

pub proof fn each_leg_has_its_own_moon(voyage: Int, a: Leg, b: Leg) {
  // The shuffle could only fail to return by running out of memory.
  claim if shuffled_months(voyage) returns _ {
    invent(voyage, a).month() != 29_530
      and (a == b or invent(voyage, a).month() != invent(voyage, b).month())
  }
}
