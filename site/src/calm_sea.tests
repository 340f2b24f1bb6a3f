import codec
import sha256
import ./atlas { opening_fold }
import ./calendar { date, month_of }

test "at home, the palolo always rise in October" (voyage: Int) {
  home = invent(voyage, :home)
  risings = home.past_risings() + [home.next_rising()]
  expect risings.all(night => month_of(day_of(night)) == :october)
}

test "each leg of a voyage has a moon of its own" (voyage: Int) {
  expect Set.of(Leg.all.map(leg => invent(voyage, leg).month())).size == 4
}

test "the risings start out scattered, and line up only at the lunar month" (
  voyage: Int,
  leg: Leg,
) {
  found = invent(voyage, leg)
  expect found.evidence().scatter(opening_fold(found)) > 8 * slivers
  for wanted in fold.narrowest..=fold.widest by 100 {
    width = fold.settle(wanted, found.month())
    expect (found.evidence().scatter(width) < slivers) == (width == found.month())
  }
}

test "voyage 49198 passes over a rule whose risings also line up at 27.3 nights" {
  expect invent(49_198, :home).evidence().scatter(27_300) >= slivers
}

test "if no draw is fair, each leg gets the spare reef of the same moon" (voyage: Int, leg: Leg) {
  spare = draw(voyage, leg, 0)
  expect spare.month() == invent(voyage, leg).month()
  expect spare.evidence().scatter(opening_fold(spare)) > 8 * slivers
  if leg == :home { expect month_of(day_of(spare.next_rising())) == :october }
}

// A moon with few fair rules would give many voyages the same spare reef.
test "under each moon, over one draw in twenty is fair" {
  for spare in [home_spare] + strange_spares {
    var rng = random.new(1), fair = 0
    for _ in 0..1000 {
      rule = if spare == home_spare {
        home_rule(edit rng)
      } else {
        strange_rule(spare.month(), edit rng)
      }

      if Reef.of(rule) is some(found) and not found.evidence().has_false_column() { fair += 1 }
    }

    expect fair > 50
  }
}

fn next_dates(voyage: Int) -> List<Text> {
  Leg.all.map(leg => date(invent(voyage, leg).next_rising()))
}

// People have links to these reefs, so the digest must never be brought up to date.
test "an old link gives the reefs that it always did, under each moon that's been kept" {
  set_time_limit(120s)
  expect next_dates(7) == ["21 October", "28 November", "13 June", "8 July"]
  expect next_dates(1) is ["16 October", _, "31 July", "11 September"]

  kept_months = [29_530, 26_870, 27_130, 27_270, 31_470, 32_070, 34_430, 34_870]
  var lines = List<Text>()
  for voyage in 0..200 {
    for leg in Leg.all {
      Rule { moon: sky, age, opening } = invent(voyage, leg).secret_rule()
      if kept_months.has(sky.month) {
        lines.push("{voyage} {leg.name} {sky.month} {sky.head_start} {age} {opening}")
      }
    }
  }

  expect lines.size == 732
  expect codec.hex(sha256.sha256(lines.join("\n"))[..8]) == "b2e25ab400345d9c"
}

test "voyage 1's Plum Shoals rises at least two nights from each of its past dates" {
  shoals = invent(1, :second)
  expect shoals.month() == 28_970
  for night in shoals.past_risings() {
    expect (day_of(night) - day_of(shoals.next_rising())).abs() >= 2
  }
}
