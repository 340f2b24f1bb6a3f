// One reef's contest, from studying its past to landing the catch.
import ./calendar { NextYearNight, Night, first_blank }
import ./reef { Reef }
import ./scoring { Canoes, Side }

pub type Stage = studying | racing(seconds_left: Int) | sweeping | landed

// `today` is the latest night that has happened. The tiles after it are blank.
pub type Round {
  pub readonly reef: Reef,
  pub readonly stage: Stage = :studying,
  pub readonly canoes: Canoes = Canoes(),
  pub readonly today: Night = first_blank - 1,
}
  // Next year stays hidden while a canoe can move, and then time stops on the rising.
  claim match @stage {
    :studying | :racing(_) => @today == first_blank - 1
    :sweeping => @today < @reef.next_rising()
    :landed => @today == @reef.next_rising()
  }

pub fn Round.new(reef: Reef) -> Round { Round { reef } }

// What's known of a night that has happened. `turn` and `light` are the moon's.
pub data Sighting { age: Int, turn: F64, light: F64, shape: Text, has_risen: Bool }

pub fn Round.sighting(self, night: Night) -> Sighting? {
  claim (result is none) == (night > @today)
  claim if result is some(seen) {
    seen.has_risen == (night == @reef.secret_rule().rising(calendar.year_of(night)))
  }

  if night > @today { return none }
  moon = @reef.secret_rule().moon
  Sighting {
    age: moon.age(night),
    turn: moon.turn(night),
    light: moon.light(night),
    shape: moon.shape_name(night),
    has_risen: @reef.secret_rule().rises_on(night),
  }
}

pub fn Round.launch(edit self, seconds: Int) {
  if @stage == :studying { @stage = :racing(seconds) }
}

pub fn Round.park(edit self, side: Side, night: NextYearNight) {
  claim if old @stage is not :racing(_) { identical(self, old self) }
  claim if @stage is :racing(_) and @canoes.at(side.other()) != some(night) {
    @canoes.at(side) == some(night)
  }

  if @stage is :racing(_) { @canoes.park(side, night) }
}

pub fn Round.count_down(edit self) {
  :racing(seconds_left) = @stage else return
  @stage = if seconds_left > 1 { :racing(seconds_left - 1) } else { :sweeping }
}

pub fn Round.are_both_parked(self) -> Bool { Side.all.all(side => @canoes.at(side) is not none) }

// Ends the race early, which can't be used to strand the other paddler on the beach.
pub fn Round.drop_anchors(edit self) {
  if @stage is :racing(_) and @are_both_parked() { @stage = :sweeping }
}

pub fn Round.pass_night(edit self) {
  claim @canoes == old @canoes and @reef == old @reef

  if @stage != :sweeping { return }
  @today += 1
  if @today == @reef.next_rising() { @stage = :landed }
}
