// A whole match: a round on each of four reefs, against Rufus the neighbor or a friend. This file
// has its moves and scores, progress.stet has how it's saved, and rufus.stet has how he plays.
part progress, rufus

import ./atlas { Leg }
import ./calendar { NextYearNight, Night }
import ./calm_sea
import ./fold { Fold }
import ./open_sea
import ./reef { Reef }
import ./round { Round }
import ./rule { Rule }
import ./scoring { Canoes, Side }

pub type Rival = neighbor | friend
pub type Sea = calm | open

pub fn Sea.other(self) -> Sea {
  if self == :calm { :open } else { :calm }
}

// A view learns a reef's rule only from its haul.
pub data Haul { leg: Leg, rule: Rule, rising: NextYearNight, canoes: Canoes }

pub fn Haul.buckets(self, side: Side) -> Int { @canoes.buckets(side, @rising) }

pub fn Haul.miss(self, side: Side) -> Int? { @canoes.miss(side, @rising) }

pub type Voyage {
  pub readonly number: Int,
  pub readonly rival: Rival,
  pub readonly sea: Sea,
  pub readonly leg: Leg = :home,
  pub readonly round: Round,
  pub readonly line_lowered_at: Leg? = none,
  earlier_hauls: List<Haul> = [],
  seconds_studied: Int = 0,
  // This is none while the wall is as the game folded it.
  refolded_to: Fold? = none,
}
  // Each reef that's been left behind has one haul, in the order of sailing.
  claim @earlier_hauls.size == Int(@leg)
  claim every place, haul in @earlier_hauls { Int(haul.leg) == place }
  // Rufus never cuts a player's head start short, and is never left on the beach.
  claim if @rival == :neighbor {
    (@round.canoes.at(:taro) is none) == match @round.stage {
      :studying => true
      :racing(seconds_left) => @leg.seconds - seconds_left < paddling_seconds
      :sweeping | :landed => false
    }
  }
  // On the open sea, the plumb line serves just the reef at which it was lowered. It's lowered at
  // most once, and never after a launch.
  claim @round.has_line == (@sea == :calm or @line_lowered_at == some(@leg))
  claim if @line_lowered_at is some(leg) { @sea == :open and Int(leg) <= Int(@leg) }
  claim every method {
    @line_lowered_at == old @line_lowered_at
      or (old @line_lowered_at is none and old @round.stage == :studying)
  }
  claim every method except [lower_line] { @line_lowered_at == old @line_lowered_at }
  claim every method except [sail_on, examine] { @round.examined == old @round.examined }
  claim if @round.stage is :racing(seconds_left) { seconds_left <= @leg.seconds }
  claim @seconds_studied >= 0
  claim every method except [sail_on, pass_second, study] {
    @seconds_studied == old @seconds_studied
  }
  // The wall's edge is where it can rest, and only a player, the line, a catch or a new reef moves
  // it.
  claim if @refolded_to is some(width) { fold.settle(width, @round.reef.month()) == width }
  claim every method except [refold, lower_line, pass_night, sail_on] {
    @wall_fold() == (old self).wall_fold()
  }
  // Each part of a voyage is changed only by the methods whose job that is.
  claim every method {
    @number == old @number and @rival == old @rival and @sea == old @sea
  }
  claim every method except [sail_on] { @leg == old @leg and @round.reef == old @round.reef }
  claim every method except [sail_on, park, pass_second] { @round.canoes == old @round.canoes }
  claim every method except [sail_on, pass_night] { @round.today == old @round.today }
  claim every method except [sail_on, drop_anchor] { @round.anchored == old @round.anchored }
  // An anchored canoe stays where it is until the next reef.
  claim every method {
    every side: Side {
      if @leg == old @leg and (old @round).is_anchored(side) {
        @round.is_anchored(side) and @round.canoes.at(side) == (old @round).canoes.at(side)
      }
    }
  }
  // A race between friends lasts to its final tick, unless both have dropped their anchors.
  claim every method except [pass_second] {
    if @rival == :friend and old @round.stage is :racing(_) {
      @round.stage == old @round.stage or @round.are_both_anchored()
    }
  }
  // No move takes a voyage off its own reefs, which is what lets a reload find them again.
  claim every method {
    if (old self).is_on_its_own_reefs() { @is_on_its_own_reefs() }
  }
  // Only the rising can change the score.
  claim every method except [pass_night] {
    @hauls() == old @hauls() and every side: Side { @total(side) == (old self).total(side) }
  }

pub fn Voyage.new(number: Int, rival: Rival, sea: Sea = :calm) -> Voyage {
  claim never panics
  claim result.number == number and result.rival == rival and result.sea == sea
  claim result.line_lowered_at is none
  claim result.hauls().is_empty() and result.round.stage == :studying
  claim result.round.reef == reef_for(number, sea, :home) and result.is_on_its_own_reefs()
  claim result.wall_fold() == atlas.opening_fold(result.round.reef)

  Voyage { number, rival, sea, round: round_for(number, sea, :home) }
}

fn reef_for(number: Int, sea: Sea, leg: Leg) -> Reef {
  if sea == :calm { calm_sea.invent(number, leg) } else { open_sea.invent(number, leg) }
}

spec fn Voyage.is_on_its_own_reefs(self) -> Bool {
  @round.reef == reef_for(@number, @sea, @leg) and every haul in @earlier_hauls {
    haul.rule == reef_for(@number, @sea, haul.leg).secret_rule()
      and haul.rising == reef_for(@number, @sea, haul.leg).next_rising()
  }
}

fn round_for(number: Int, sea: Sea, leg: Leg) -> Round {
  Round(reef_for(number, sea, leg), has_line: sea == :calm)
}

fn haul_at(leg: Leg, reef: Reef, canoes: Canoes) -> Haul {
  Haul { leg, rule: reef.secret_rule(), rising: reef.next_rising(), canoes }
}

pub fn Voyage.name(self, side: Side) -> Text { paddler_name(@rival, side) }

table paddler_name(rival: Rival, side: Side) -> Str {
  :neighbor | :mango => "You"
  :neighbor | :taro  => "Rufus"
  :friend   | :mango => "Mango"
  :friend   | :taro  => "Taro"
}

pub fn Voyage.title(self, leg: Leg) -> Text {
  if @sea == :calm { leg.calm_title } else { leg.open_title }
}

// This reef's haul, once it has been landed.
pub fn Voyage.haul(self) -> Haul? {
  claim (result is none) == (@round.stage != :landed)
  claim if result is some(haul) {
    haul.leg == @leg
      and haul.rule == @round.reef.secret_rule()
      and haul.rising == @round.today
      and haul.canoes == @round.canoes
  }

  if @round.stage != :landed { return none }
  haul_at(@leg, @round.reef, @round.canoes)
}

pub fn Voyage.hauls(self) -> List<Haul> {
  claim result.size == Int(@leg) + (if @round.stage == :landed { 1 } else { 0 })
  claim every place, haul in result { Int(haul.leg) == place }

  if @haul() is some(latest) { @earlier_hauls + [latest] } else { @earlier_hauls }
}

pub fn Voyage.total(self, side: Side) -> Int {
  claim never panics
  claim 0 <= result <= 5 * @hauls().size

  @hauls().sum(haul => haul.buckets(side))
}

// Both paddlers lead if they're level.
pub fn Voyage.leaders(self) -> List<Side> {
  claim never panics
  claim if @total(:mango) > @total(:taro) { result == [:mango] }
  claim if @total(:mango) < @total(:taro) { result == [:taro] }
  claim if @total(:mango) == @total(:taro) { result == [:mango, :taro] }

  Side.all.filter(side => @total(side) >= @total(side.other()))
}

pub fn Voyage.next_leg(self) -> Leg? { Leg.all.get(Int(@leg) + 1) }

pub fn Voyage.is_steered_by_hand(self, side: Side) -> Bool { side == :mango or @rival == :friend }

// On the open sea, the plumb line and the catch each fold the wall to the month.
pub fn Voyage.wall_fold(self) -> Fold {
  if @refolded_to is some(width) { return width }
  is_given_away = @sea == :open and (@round.has_line or @round.stage == :landed)
  if is_given_away { @round.reef.month() } else { atlas.opening_fold(@round.reef) }
}

// Pulls the wall's edge to `wanted`, which tells nothing and changes nothing else.
pub fn Voyage.refold(edit self, wanted: Int) {
  claim never panics
  claim @wall_fold() == fold.settle(wanted, @round.reef.month()) and @round == old @round

  proof fold.stays_at_rest(wanted, @round.reef.month())
  @refolded_to = fold.settle(wanted, @round.reef.month())
}

pub fn Voyage.can_lower_line(self) -> Bool {
  @sea == :open and @line_lowered_at is none and @round.stage == :studying
}

pub fn Voyage.lower_line(edit self) {
  claim never panics
  spec is_ready =
    old @sea == :open and old @line_lowered_at is none and old @round.stage == :studying
  claim if is_ready {
    @round.has_line and @round.stage == :studying and @wall_fold() == @round.reef.month()
  } else {
    identical(self, old self)
  }

  if not @can_lower_line() { return }
  @round.lower_line()
  @line_lowered_at = @leg
  @refolded_to = none
}

pub fn Voyage.examine(edit self, night: Night) {
  claim never panics
  claim @round.stage == old @round.stage
  claim every other: Night {
    other == night or @round.examined.has(other) == (old @round).examined.has(other)
  }

  @round.examine(night)
}

pub fn Voyage.launch(edit self) {
  claim never panics
  claim if old @round.stage == :studying {
    @round.stage == :racing(@leg.seconds)
  } else {
    identical(self, old self)
  }

  @round.launch(@leg.seconds)
}

pub fn Voyage.park(edit self, side: Side, night: NextYearNight) {
  claim never panics

  // A player gets any free tile while the clock runs and their anchor is up, but can't steer Rufus.
  spec is_allowed = old @round.stage is :racing(_)
    and old @round.canoes.at(side.other()) != some(night)
    and not old @round.is_anchored(side)
    and not (side == :taro and old @rival == :neighbor)
  claim if is_allowed { @round.canoes.at(side) == some(night) } else { identical(self, old self) }
  claim @round.canoes.at(side.other()) == old @round.canoes.at(side.other())
  claim @round.stage == old @round.stage

  if @is_steered_by_hand(side) { @round.park(side, night) }
}

// Only friends have an anchor each.
pub fn Voyage.drop_anchor(edit self, side: Side) {
  claim never panics
  spec is_ready = old @rival == :friend
    and old @round.stage is :racing(_)
    and old @round.canoes.at(side) is not none
  claim if is_ready { @round.is_anchored(side) } else { identical(self, old self) }
  claim @round.is_anchored(side.other()) == old @round.is_anchored(side.other())
  claim @round.stage
    == if is_ready and @round.is_anchored(side.other()) { :sweeping } else { old @round.stage }

  if @rival == :friend { @round.drop_anchor(side) }
}

// Rufus never moves once he has parked, so the player can end the race for both. The sign calls
// this "Drop anchors", but only friends have anchors.
pub fn Voyage.end_race_early(edit self) {
  claim never panics
  spec is_ready =
    old @rival == :neighbor and old @round.stage is :racing(_) and old @round.are_both_parked()
  claim if is_ready { @round.stage == :sweeping } else { identical(self, old self) }

  if @rival == :neighbor { @round.end_race_early() }
}

pub fn Voyage.pass_night(edit self) {
  claim never panics
  claim if old @round.stage == :sweeping {
    @round.today == old @round.today + 1
  } else {
    identical(self, old self)
  }

  // On the night of the rising, this reef's haul joins the others. No other night adds anything.
  claim if old @round.stage != :landed and @haul() is some(haul) {
    @hauls() == old @hauls() + [haul]
  } else {
    @hauls() == old @hauls()
  }

  // So each total grows by that paddler's own catch.
  claim every side: Side {
    @total(side) - (old self).total(side)
      == if old @round.stage != :landed and @round.stage == :landed {
        @round.canoes.buckets(side, @round.reef.next_rising())
      } else {
        0
      }
  }

  // Only a catch on the open sea folds the wall.
  claim @wall_fold()
    == if @sea == :open and old @round.stage != :landed and @round.stage == :landed {
      @round.reef.month()
    } else {
      (old self).wall_fold()
    }

  if @round.stage != :sweeping { return }
  @round.pass_night()
  if @sea == :open and @round.stage == :landed { @refolded_to = none }
}

pub fn Voyage.pass_second(edit self) {
  claim never panics except [Voyage.study]
  claim match old @round.stage {
    :racing(1) => @round.stage == :sweeping
    :racing(before) => @round.stage is :racing(after) and after == before - 1
    else => @round == old @round
  }

  // Time moves no canoe but Rufus's.
  claim @round.canoes.at(:mango) == old @round.canoes.at(:mango)
  claim if @rival == :friend { @round.canoes == old @round.canoes }

  // Only the seconds before the launch count as study.
  claim @seconds_studied
    == old @seconds_studied + (if old @round.stage == :studying { 1 } else { 0 })

  // When Rufus parks, it's where his sea's rules say.
  claim if @sea == :open and @round.canoes != old @round.canoes { @has_rufus_read_the_wall() }
  claim if @sea == :calm and @round.canoes != old @round.canoes { @has_rufus_followed_his_hunch() }
  claim if @sea == :calm and @round.canoes != old @round.canoes { @has_rufus_left_a_chance() }

  if @round.stage == :studying { @study() }
  if @rufus_move() is some(night) { @round.park(:taro, night) }
  @round.count_down()
}

// This count would take billions of years to overflow.
fn Voyage.study(edit self) { @seconds_studied += 1 }

// Does nothing until the catch is landed, or on the last reef.
pub fn Voyage.sail_on(edit self) {
  claim never panics

  // No bucket is lost on the way, and none is counted twice.
  claim @hauls() == old @hauls()
  claim if old @round.stage == :landed and old @leg != :last {
    Int(@leg) == Int(old @leg) + 1 and @round.stage == :studying
  } else {
    identical(self, old self)
  }

  // The number and the sea decide the reefs, so a link gives the same ones however they're played.
  claim if @leg != old @leg {
    @round.reef == reef_for(@number, @sea, @leg)
      and @round.examined.is_empty()
      and @seconds_studied == 0
      and @wall_fold() == atlas.opening_fold(@round.reef)
  }

  haul = @haul() else return
  next = @next_leg() else return
  @earlier_hauls.push(haul)
  @leg = next
  @round = round_for(@number, @sea, next)
  @seconds_studied = 0
  @refolded_to = none
}
