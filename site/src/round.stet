// One reef's contest, from studying its past to landing the catch.
import ./calendar { NextYearNight, Night, first_blank }
import ./reef { Reef }
import ./scoring { Canoes, Side }

pub type Stage = studying | racing(seconds_left: Int) | sweeping | landed

// `today` is the latest night that has happened. The tiles after it are blank.
pub type Round {
  pub readonly reef: Reef,
  pub readonly stage: Stage = :studying,
  pub readonly canoes: Canoes = Canoes(),
  pub readonly anchored: List<Side> = [],
  pub readonly today: Night = first_blank - 1,
}
  // Next year stays hidden while a canoe can move, and then time stops on the rising.
  claim match @stage {
    :studying => @today == first_blank - 1 and every side: Side { @canoes.at(side) is none }
    :racing(seconds_left) => @today == first_blank - 1 and seconds_left > 0
    :sweeping => first_blank - 1 <= @today < @reef.next_rising()
    :landed => @today == @reef.next_rising()
  }
  // Nobody is anchored on the beach, and a race doesn't go on once both anchors are down.
  claim every side: Side {
    if @is_anchored(side) { @canoes.at(side) is not none }
  }
  claim if @are_both_anchored() { @stage is :sweeping | :landed }
  // These also cover any method that's added later. The reef never changes, only `pass_night`
  // uncovers a night, and only `park` moves a canoe.
  claim every method { @reef == old @reef }
  claim every method except [pass_night] { @today == old @today }
  claim every method except [park] { @canoes == old @canoes }
  // Only `drop_anchor` drops one. Nothing raises it, or moves its canoe.
  claim every method except [drop_anchor] { @anchored == old @anchored }
  claim every method {
    every side: Side {
      if (old self).is_anchored(side) {
        @is_anchored(side) and @canoes.at(side) == (old @canoes).at(side)
      }
    }
  }

pub fn Round.new(reef: Reef) -> Round {
  claim result.reef == reef and result.stage == :studying

  Round { reef }
}

// What's known of a night that has happened. `turn` and `light` are the moon's.
pub data Sighting { age: Int, turn: F64, light: F64, shape: Text, has_risen: Bool }

pub fn Round.sighting(self, night: Night) -> Sighting? {
  claim never panics
  claim (result is none) == (night > @today)
  claim if result is some(seen) {
    seen.has_risen == (night == @reef.secret_rule().rising(calendar.year_of(night)))
  }

  // The moon is that night's.
  spec sky = @reef.secret_rule().moon
  claim if result is some(seen) {
    seen.age == sky.age(night)
      and seen.shape == sky.shape_name(night)
      and identical(seen.turn, sky.turn(night))
      and identical(seen.light, sky.light(night))
  }

  if night > @today { return none }
  moon = @reef.secret_rule().moon
  Sighting {
    age: moon.age(night),
    turn: moon.turn(night),
    light: moon.light(night),
    shape: moon.shape_name(night),
    has_risen: @reef.secret_rule().rises_on(night),
  }
}

pub fn Round.launch(edit self, seconds: Int) {
  require seconds > 0
  claim @stage == if old @stage == :studying { :racing(seconds) } else { old @stage }

  if @stage == :studying { @stage = :racing(seconds) }
}

pub fn Round.park(edit self, side: Side, night: NextYearNight) {
  claim if old @stage is not :racing(_) { identical(self, old self) }
  claim if @stage is :racing(_)
      and not @is_anchored(side)
      and @canoes.at(side.other()) != some(night) {
    @canoes.at(side) == some(night)
  }

  // It can't shove the other canoe or touch the clock, and trying a taken tile costs nothing.
  claim @canoes.at(side.other()) == old @canoes.at(side.other()) and @stage == old @stage
  claim if old @canoes.at(side.other()) == some(night) { identical(self, old self) }

  if @stage is :racing(_) and not @is_anchored(side) { @canoes.park(side, night) }
}

pub fn Round.count_down(edit self) {
  claim match old @stage {
    :racing(1) => @stage == :sweeping
    :racing(before) => @stage is :racing(after) and after == before - 1
    else => @stage == old @stage
  }

  :racing(seconds_left) = @stage else return
  @stage = if seconds_left > 1 { :racing(seconds_left - 1) } else { :sweeping }
}

pub fn Round.are_both_parked(self) -> Bool {
  claim result == (@canoes.at(:mango) is not none and @canoes.at(:taro) is not none)

  Side.all.all(side => @canoes.at(side) is not none)
}

pub fn Round.is_anchored(self, side: Side) -> Bool { @anchored.has(side) }

pub fn Round.are_both_anchored(self) -> Bool { @is_anchored(:mango) and @is_anchored(:taro) }

pub fn Round.can_drop_anchor(self, side: Side) -> Bool {
  @stage is :racing(_) and @canoes.at(side) is not none and not @is_anchored(side)
}

pub fn Round.drop_anchor(edit self, side: Side) {
  spec is_ready = old @stage is :racing(_) and old @canoes.at(side) is not none
  claim if is_ready { @is_anchored(side) } else { identical(self, old self) }

  // It leaves the other paddler's anchor alone, and their time too, unless they've finished.
  claim @is_anchored(side.other()) == old @is_anchored(side.other())
  claim @stage == if is_ready and @is_anchored(side.other()) { :sweeping } else { old @stage }

  if not @can_drop_anchor(side) { return }
  if @is_anchored(side.other()) { @stage = :sweeping }
  @anchored.push(side)
}

// Ends the race early, which can't be used to strand the other paddler on the beach.
pub fn Round.drop_anchors(edit self) {
  spec is_ready = old @stage is :racing(_)
    and every side: Side { (old @canoes).at(side) is not none }
  claim @stage == if is_ready { :sweeping } else { old @stage }

  if @stage is :racing(_) and @are_both_parked() { @stage = :sweeping }
}

pub fn Round.pass_night(edit self) {
  claim @canoes == old @canoes and @reef == old @reef

  // A sweep neither stalls nor skips a night, and the race can't start again.
  claim if old @stage == :sweeping {
    @today == old @today + 1 and @stage is :sweeping | :landed
  } else {
    identical(self, old self)
  }

  if @stage != :sweeping { return }
  @today += 1
  if @today == @reef.next_rising() { @stage = :landed }
}
