import codec
import sha256
import ./calendar { first_blank, night_count, year_of }
import ./calm_sea
import ./fold { Fold }

// Where the edge rests, at each press of "Shorter rows" from the widest fold.
fn button_widths(month: LunarMonth) -> List<Fold> {
  var widths: List<Fold> = [fold.widest]
  while widths.last() is some(width) and width > fold.narrowest {
    widths.push(fold.settle(width - fold.step, month))
  }

  widths
}

// Whether one vertical line passes through all these nights' tiles.
fn line_up(nights: [Night], width: Fold) -> Bool {
  nights.any(one => nights.all(other => fold.crosses(fold.offset_of(one, width), other, width)))
}

fn past_nights(is_wanted: fn(Night) -> Bool) -> List<Night> {
  List.filled_by(first_blank, night => Night.of(night) else panic("it's a night")).filter(is_wanted)
}

// This follows README.md's rules for the open sea, a night at a time. It's kept apart from
// `is_fair`, so that one slip can't change both.
fn expect_a_fair_reef(found: Reef, leg: Leg) {
  (rule, hazards, month) = (found.secret_rule(), found.hazards(), found.month())
  stormy = past_nights(night => hazards.is_stormy(night))
  seen = past_nights(night => rule.rises_on(night) and not stormy.has(night))
  glows = past_nights(night => hazards.glows_on(night))
  expect found.evidence().risings == seen and seen.size == [4, 3, 4, 3][Int(leg)]
  expect hazards.has_haze == (leg == :last)

  for year in 0..past_years {
    storm = stormy.filter(night => year_of(night) == year)
    if leg is :home | :third {
      expect storm.is_empty()
    } else {
      expect 30 <= storm.size <= 45 and storm.last() == storm[0] + storm.size - 1
      expect not stormy.has(storm[0] - 1)
    }
  }

  for night in first_blank..night_count {
    expect not hazards.is_stormy(night) and not hazards.glows_on(night)
    expect found.evidence().points_to(night) == rule.rises_on(night)
  }

  expect seen.all(night => (day_of(night) - day_of(found.next_rising())).abs() > 1)
  for wanted in fold.narrowest..=fold.widest by fold.notch {
    width = fold.settle(wanted, month)
    expect line_up(seen, width) == (width == month)
  }

  expect glows.map(year_of) == if leg is :third | :last { [0, 1, 2, 3] } else { [] }
  if glows.is_empty() { return }
  expect not glows.any(night => stormy.has(night))
  expect glows.all(glow => seen.all(night => (day_of(glow) - day_of(night)).abs() > 7))
  expect button_widths(month).any(width => line_up(glows, width)) and not line_up(glows, month)
}

test "each reef has its hazards, and its seen risings are enough" (voyage: Int, leg: Leg) {
  set_time_limit(120s)
  expect_a_fair_reef(invent(voyage, leg), leg)
}

// People have links to these reefs, so the digest must never be brought up to date.
test "a link gives the reefs, storms and jellyfish that it always did" {
  set_time_limit(120s)
  var lines = List<Text>()
  for voyage in 0..100 {
    for leg in Leg.all {
      found = invent(voyage, leg)
      storms = found.hazards().storms.map(storm => "{storm.first}+{storm.nights}")
      nights = found.past_risings() + [found.next_rising()] + found.hazards().glows()
      lines.push("{found.month()} {nights.map(night => "{night}").join(" ")} {storms.join(" ")}")
    }
  }

  expect codec.hex(sha256.sha256(lines.join("\n"))[..8]) == "e4c69bf3eec9d7b0"
}

test "the spare reefs are fair too" {
  for leg in Leg.all { expect_a_fair_reef(spares[Int(leg)], leg) }
}

test "a voyage's eight reefs, on the two seas, all have different moons" (voyage: Int) {
  set_time_limit(120s)
  reefs = Leg.all.flat_map(leg => [invent(voyage, leg), calm_sea.invent(voyage, leg)])
  expect Set.of(reefs.map(found => found.month())).size == 8
}

test "under each moon, draws hardly ever run out, and any year's rising may be the hidden one" {
  set_time_limit(120s)
  var hidden_years = Set<Int>()
  for month in months {
    for voyage in 0..25 {
      expect Leg.all.all(leg => draw(voyage, leg, month) is not none)
      found = draw(voyage, :second, month) else panic("it's just been drawn")
      for night in found.past_risings() {
        if found.hazards().is_stormy(night) { hidden_years.add(year_of(night)) }
      }
    }
  }

  expect hidden_years.size == 4
}
