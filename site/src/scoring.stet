// Who fills their buckets, once the palolo have risen.
import json { Json }
import ./calendar { NextYearNight }

// The two paddlers are known by the colors of their canoes.
pub type Side = mango | taro

pub fn Side.other(self) -> Side {
  claim result != self

  if self == :mango { :taro } else { :mango }
}

// A canoe is none while it's still on the beach.
pub type Canoes { mango: NextYearNight? = none, taro: NextYearNight? = none }
  claim @mango is none or @mango != @taro

pub Canoes is Json

pub fn Canoes.new() -> Canoes { Canoes {} }

pub fn Canoes.at(self, side: Side) -> NextYearNight? {
  if side == :mango { @mango } else { @taro }
}

// Does nothing if the other canoe got there first.
pub fn Canoes.park(edit self, side: Side, night: NextYearNight) {
  claim @at(side.other()) == old @at(side.other())
  claim @at(side) == if @at(side.other()) == some(night) { old @at(side) } else { some(night) }

  if @at(side.other()) == night { return }
  if side == :mango { @mango = night } else { @taro = night }
}

// By how many nights a canoe missed the rising.
pub fn Canoes.miss(self, side: Side, rising: NextYearNight) -> Int? {
  @at(side).map(night => (night - rising).abs())
}

pub table catch_for(miss: Int) -> Int {
  0     => 5
  1     => 4
  2..=3 => 3
  4..=7 => 2
  else  => 1
}

pub fn Canoes.buckets(self, side: Side, rising: NextYearNight) -> Int {
  // A paddler gets something exactly when they've parked, and the other isn't nearer.
  claim (result > 0) == match (@at(side), @at(side.other())) {
    (none, _) => false
    (some(_), none) => true
    (some(own), some(rival)) => (own - rising).abs() <= (rival - rising).abs()
  }

  claim 0 <= result <= 5 and (result == 5) == (@at(side) == some(rising))

  // Whoever scores gets what the help promises.
  claim if result > 0 and @at(side) is some(berth) {
    (result >= 4) == (rising - 1 <= berth <= rising + 1)
      and (result >= 3) == (rising - 3 <= berth <= rising + 3)
      and (result >= 2) == (rising - 7 <= berth <= rising + 7)
  }

  own = @miss(side, rising) else return 0
  if @miss(side.other(), rising) is some(rival) and rival < own { return 0 }
  catch_for(own)
}
