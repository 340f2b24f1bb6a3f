// The reefs of a voyage, which are invented from its number.
import random { Rng }
import ./calendar { Month, slivers }
import ./fold { Fold, offset_of }
import ./moon { LunarMonth, Moon }
import ./reef { Reef }
import ./rule { Rule }

// `hue` is that of the reef's glaze, and `seconds` is the time allowed for parking a canoe.
pub table Leg | title: Str    | hue: Int | seconds: Int {
  home        | "Home Lagoon" | 218      | 20
  second      | "Plum Shoals" | 268      | 15
  third       | "Kettle Bank" | 196      | 12
  last        | "Far Indigo"  | 242      | 10
}

// None of these goes evenly into a year, so the risings jump about the calendar, and the date alone
// won't find them.
const strange_months = [26_870, 27_130, 27_270, 31_470, 31_730, 32_070, 34_430, 34_870]

// Draws rules until one of them makes a fair reef, which takes a few tries.
pub fn invent(voyage: Int, leg: Leg) -> Reef {
  var rng = random.stream(voyage, Int(leg))
  month = random_months(voyage)[Int(leg)]
  for _ in 0..1000 {
    rule = if leg == :home { home_rule(edit rng) } else { strange_rule(month, edit rng) }
    if Reef.of(rule) is some(found) and not has_false_column(found) { return found }
  }

  panic("each of the moons has plenty of fair rules")
}

// By chance, four risings can line up at a width that has nothing to do with the moon, and that
// column could point to the wrong night. Away from the month, the wall rests on tenths of a night.
fn has_false_column(reef: Reef) -> Bool {
  for wanted in fold.narrowest..=fold.widest by fold.notch {
    width = fold.settle(wanted, reef.month())
    if width != reef.month() and reef.scatter(width) < slivers { return true }
  }

  false
}

// The legs share one shuffle, so that no two of them have the same moon.
fn random_months(voyage: Int) -> List<Int> {
  var rng = random.new(voyage)
  rng.sample(strange_months, Leg.all.size)
}

// Like the real palolo, these rise at the last quarter of our own moon, in October.
fn home_rule(edit rng: Rng) -> Rule {
  Rule { moon: random_moon(29_530, edit rng), age: 22, opening: Month.october.first_day }
}

fn strange_rule(month: LunarMonth, edit rng: Rng) -> Rule {
  Rule {
    moon: random_moon(month, edit rng),
    age: rng.between(2, 25),
    opening: rng.between(60, 320),
  }
}

fn random_moon(month: LunarMonth, edit rng: Rng) -> Moon {
  Moon { month, head_start: rng.below(month) }
}

// The wall starts at a width where no two risings stand near each other.
pub fn opening_fold(reef: Reef) -> Fold {
  folds = [38, 39, 40, 41].map(nights => nights * slivers)
  folds.max_by(width => closest_pair(reef, width)) else panic("there are four folds")
}

fn closest_pair(reef: Reef, width: Fold) -> Int {
  [a, b, c, d] = reef.past_risings().map(night => offset_of(night, width)).sorted()
    else panic("there are four past years")
  min(b - a, min(c - b, d - c))
}
