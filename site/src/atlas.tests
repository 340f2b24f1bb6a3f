import ./calendar { day_of, month_of }

test "at home, the palolo always rise in October" (voyage: u32) {
  home = invent(voyage, :home)
  risings = home.past_risings() + [home.next_rising()]
  expect risings.all(night => month_of(day_of(night)) == :october)
}

test "each leg of a voyage has a moon of its own" (voyage: u32) {
  expect Set.of(Leg.all.map(leg => invent(voyage, leg).month())).size == 4
}

test "the risings start out scattered, and line up only at the lunar month" (
  voyage: u32,
  leg: Leg,
) {
  found = invent(voyage, leg)
  expect found.scatter(opening_fold(found)) > 8 * slivers
  for wanted in fold.narrowest..=fold.widest by 100 {
    width = fold.settle(wanted, found.month())
    expect (found.scatter(width) < slivers) == (width == found.month())
  }
}

test "voyage 49198 passes over a rule whose risings also line up at 27.3 nights" {
  expect invent(49_198, :home).scatter(27_300) >= slivers
}
