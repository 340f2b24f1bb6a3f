// Folding the nights into rows. Time is one long ribbon, cut every `fold` slivers. A tile belongs
// to the row in which it starts, so a fold of 29.5 nights lays them like bricks, 30 and then 29.
import ./calendar { Night, night_count, slivers }
import ./moon { LunarMonth }

pub const narrowest = 24 * slivers
pub const widest = 42 * slivers

// The wall's edge rests on tenths of a night, unless it has snapped to the lunar month.
pub const notch = slivers / 10

// How far a button moves the wall's edge. A key moves it this far to the nearest pixel.
pub const step = slivers / 2

// The wall snaps to the lunar month from this far away.
const snap_reach = 300

pub type Fold = Int where narrowest <= it <= widest

pub fn row_of(night: Night, fold: Fold) -> Int { night * slivers / fold }

// The slivers from the start of its row to the left side of a night's tile.
pub fn offset_of(night: Night, fold: Fold) -> Int { night * slivers % fold }

// Whether a vertical line, `x` slivers from the left of the wall, passes through a night's tile.
pub fn crosses(x: Int, night: Night, fold: Fold) -> Bool {
  offset_of(night, fold) <= x < offset_of(night, fold) + slivers
}

// The night whose tile covers a point of the wall, if there is one.
pub fn night_at(row: i32, x: i32, fold: Fold) -> Night? {
  claim every night: Night {
    (result == some(night)) == (row_of(night, fold) == row and crosses(x, night, fold))
  }

  night = try Night.of((Int(row) * fold + x).floor_div(slivers))
  if row_of(night, fold) == row { night } else { none }
}

// Where the wall's edge comes to rest when it's pulled to `wanted`.
pub fn settle(wanted: Int, month: LunarMonth) -> Fold {
  // It snaps to the month from a quarter of a night away, and never strays far from the hand.
  claim if (wanted - month).abs() <= slivers / 4 { result == month }
  claim (result - wanted.clamp(narrowest, widest)).abs() <= if result == month { 350 } else { 50 }

  nearest = (wanted.clamp(narrowest, widest) + notch / 2) / notch * notch
  if (nearest - month).abs() <= snap_reach { month } else { nearest }
}

// However the wall is folded, it reads in the order of time, and no tile overlaps another.
pub proof fn keeps_the_order(earlier: Night, later: Night, fold: Fold) {
  require earlier < later
  claim row_of(earlier, fold) <= row_of(later, fold)
  claim if row_of(earlier, fold) == row_of(later, fold) {
    offset_of(earlier, fold) + slivers <= offset_of(later, fold)
  }
}

pub proof fn stays_at_rest(wanted: Int, month: LunarMonth) {
  claim settle(settle(wanted, month), month) == settle(wanted, month)
}

// From wherever the edge has come to rest, someone who folds a step at a time can't jump over the
// lunar month, or get stuck on it.
pub proof fn steps_meet_the_month(fold: Fold, month: LunarMonth) {
  require settle(fold, month) == fold
  claim if fold < month { fold < settle(fold + step, month) <= month }
  claim if fold > month { fold > settle(fold - step, month) >= month }
  claim settle(month - step, month) < month < settle(month + step, month)
}

pub proof fn a_line_meets_a_row_once(x: Int, a: Night, b: Night, fold: Fold) {
  claim if a != b and crosses(x, a, fold) and crosses(x, b, fold) {
    ((a - b).abs() + 1) * slivers > fold
  }
}

// Pulling the edge to each notch in turn finds every place where it can rest.
pub proof fn rests_by_notches(wanted: Int, month: LunarMonth) {
  claim any notches in narrowest / notch..=widest / notch {
    settle(notches * notch, month) == settle(wanted, month)
  }

  nearest = (wanted.clamp(narrowest, widest) + notch / 2) / notch
  prove settle(nearest * notch, month) == settle(wanted, month)
}
