// What can be worked out from the past alone. Nothing here knows a reef's rule.
import ./calendar { NextYearNight, Night, day_of, slivers }
import ./fold { Fold, crosses, offset_of }
import ./moon { LunarMonth }

// The least and the greatest of some measurements.
pub data Span { least: Int, most: Int }

pub fn Span.has(self, value: Int) -> Bool { @least <= value <= @most }

fn span_of(nights: [Night], measure: fn(Night) -> Int) -> Span {
  require 3 <= nights.size <= 4

  (a, b) = (measure(nights[0]), measure(nights[1]))
  (c, d) = (measure(nights[2]), measure(nights[nights.size - 1]))
  Span { least: min(min(a, b), min(c, d)), most: max(max(a, b), max(c, d)) }
}

// How many slivers lie between the leftmost and the rightmost of some risings, or of some glows.
pub fn scatter_of(nights: [Night], fold: Fold) -> Int {
  require 3 <= nights.size <= 4

  offsets = span_of(nights, night => offset_of(night, fold))
  offsets.most - offsets.least
}

// `risings` are those that were seen, from the oldest to the most recent.
pub data Evidence { month: LunarMonth, risings: List<Night> } where 3 <= risings.size <= 4

pub fn Evidence.latest(self) -> Night { @risings[@risings.size - 1] }

// The earliest and the latest days of the year on which the palolo were seen to rise.
pub fn Evidence.season(self) -> Span {
  claim every night in @risings { result.least <= day_of(night) <= result.most }
  claim any night in @risings { day_of(night) == result.least }
  claim any night in @risings { day_of(night) == result.most }

  span_of(@risings, night => day_of(night))
}

// How far along their rows the leftmost and the rightmost of the risings are.
pub fn Evidence.offsets(self, fold: Fold) -> Span {
  span_of(@risings, night => offset_of(night, fold))
}

// How many slivers lie between those two.
pub fn Evidence.scatter(self, fold: Fold) -> Int {
  claim every a in @risings {
    every b in @risings { offset_of(a, fold) - offset_of(b, fold) <= result }
  }

  claim any a in @risings {
    any b in @risings { offset_of(a, fold) - offset_of(b, fold) == result }
  }

  scatter_of(@risings, fold)
}

// Where the plumb line hangs, on a wall that's folded at the lunar month.
pub fn Evidence.plumb_line(self) -> Int {
  // It's halfway across the column of the risings.
  spec column = @risings.map(night => offset_of(night, @month))
  claim any left in column {
    any right in column {
      result == (left + right + slivers) / 2 and every offset in column { left <= offset <= right }
    }
  }

  offsets = @offsets(@month)
  (offsets.least + offsets.most + slivers) / 2
}

// Whether a blank tile is both under the plumb line and within the dates of the risings.
pub fn Evidence.points_to(self, night: NextYearNight) -> Bool {
  @season().has(day_of(night)) and crosses(@plumb_line(), night, @month)
}

// By chance, the risings can line up at a width that has nothing to do with the moon, and that
// column could point to the wrong night. They count as one if they're less than `gap` apart. Away
// from the month, the wall rests on tenths of a night.
pub fn Evidence.has_false_column(self, gap: Int = slivers) -> Bool {
  claim result or every wanted: Int { not @is_false_column(fold.settle(wanted, @month), gap) }

  for notches in fold.narrowest / fold.notch..=fold.widest / fold.notch {
    if @is_false_column(fold.settle(notches * fold.notch, @month), gap) { return true }
  }

  prove every wanted: Int { not @is_false_column(fold.settle(wanted, @month), gap) } by {
    fold.rests_by_notches(wanted, @month)
  }

  false
}

fn Evidence.is_false_column(self, width: Fold, gap: Int) -> Bool {
  width != @month and @scatter(width) < gap
}
