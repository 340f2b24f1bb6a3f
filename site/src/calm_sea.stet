// The reefs of a voyage on the calm sea, which are invented from its number.
import random { Rng }
import ./atlas { Leg, random_moon, strange_rule }
import ./calendar { Month, Night, Year, day_of, slivers }
import ./fold
import ./moon { LunarMonth, Moon }
import ./reef { Reef }
import ./rule { Opening, Rule }
import ./streams

// The plumb line marks the true column here, so only an exact one at another width would mislead.
type CalmReef = Reef where not it.evidence().has_false_column()

const home_month = 29_530

// Each moon has a spare reef, in case none of the rules that are drawn for it is fair. They're made
// as the page is built, so a bad one can't reach a player.
const home_spare = spare_reef(home_month, Month.october.first_day)

// None of these months goes evenly into a year, or into a few, so the risings jump about the
// calendar. A link picks its moons by their places here, so adding or moving one changes old links.
const strange_spares: List<CalmReef> = [
  spare_reef(26_870, 70), spare_reef(27_130, 140), spare_reef(27_270, 200), spare_reef(31_470, 110),
  spare_reef(28_970, 220), spare_reef(32_070, 260), spare_reef(34_430, 180),
  spare_reef(34_870, 320),
]

fn spare_reef(month: LunarMonth, opening: Opening) -> CalmReef {
  Reef.of(Rule { moon: Moon { month, head_start: 10 * slivers }, age: 22, opening })
    else panic("a spare reef's rule has to be fair")
}

pub fn invent(voyage: Int, leg: Leg) -> Reef {
  // Any number that a link gives has its reefs.
  claim never panics
  claim terminates

  // Wherever the edge comes to rest, the risings stand in a column only if that's the lunar month.
  claim every wanted: Int {
    width = fold.settle(wanted, result.month())
    (result.evidence().scatter(width) < slivers) == (width == result.month())
  }

  // The home reef has our own moon, and its worms rise in October.
  claim if leg == :home {
    result.month() == 29_530
      and every year: Year { is_in_october(result.secret_rule().rising(year)) }
  }

  draw(voyage, leg, 1000)
}

spec fn is_in_october(night: Night) -> Bool {
  Month.october.first_day <= day_of(night) < Month.november.first_day
}

// Draws rules until one of them makes a fair reef, which usually takes a few tries.
fn draw(voyage: Int, leg: Leg, tries: Int) -> CalmReef {
  claim result.month() == month_for(voyage, leg)
  claim if leg == :home { result.secret_rule().opening == Month.october.first_day }

  var rng = streams.start(voyage, :calm_reef(leg))
  spare = spare_for(voyage, leg)
  for _ in 0..tries {
    rule = if leg == :home { home_rule(edit rng) } else { strange_rule(spare.month(), edit rng) }
    if Reef.of(rule) is some(found) and not found.evidence().has_false_column() { return found }
  }

  spare
}

// This decides a leg's moon.
fn spare_for(voyage: Int, leg: Leg) -> CalmReef {
  if leg == :home { home_spare } else { shuffled_spares(voyage)[Int(leg)] }
}

// The legs share one shuffle, so that no two of them have the same moon.
fn shuffled_spares(voyage: Int) -> List<CalmReef> {
  claim result.size == Leg.all.size and have_moons_of_their_own(result)
  claim never panics
  claim terminates

  var rng = streams.start(voyage, :calm_moons)
  rng.sample(strange_spares, Leg.all.size)
}

spec fn month_for(voyage: Int, leg: Leg) -> Int {
  if leg == :home { home_month } else { shuffled_spares(voyage)[Int(leg)].month() }
}

spec fn have_moons_of_their_own(reefs: [CalmReef]) -> Bool {
  every i, a in reefs {
    a.month() != home_month and every j, b in reefs { i == j or a.month() != b.month() }
  }
}

// Like the real palolo, these rise at the last quarter of our own moon, in October.
fn home_rule(edit rng: Rng) -> Rule {
  claim result.moon.month == home_month and result.opening == Month.october.first_day

  Rule { moon: random_moon(home_month, edit rng), age: 22, opening: Month.october.first_day }
}

pub proof fn each_leg_has_its_own_moon(voyage: Int, a: Leg, b: Leg) {
  require a != b

  // The shuffle could only fail to return by running out of memory.
  claim if shuffled_spares(voyage) returns _ {
    invent(voyage, a).month() != invent(voyage, b).month()
  }
}
