// One reef's contest, from studying its past to landing the catch.
import ./calendar { NextYearNight, Night, Year, first_blank, year_of }
import ./evidence { Evidence }
import ./reef { Reef }
import ./scoring { Canoes, Side }

pub type Stage = studying | racing(seconds_left: Int) | sweeping | landed

// `today` is the latest night that has happened. The tiles after it are blank. `has_line` is
// whether the plumb line may be used on this reef, and `examined` has the marks that the lagoon has
// shown.
pub type Round {
  pub readonly reef: Reef,
  pub readonly stage: Stage = :studying,
  pub readonly canoes: Canoes = Canoes(),
  pub readonly anchored: List<Side> = [],
  pub readonly today: Night = first_blank - 1,
  pub readonly has_line: Bool,
  pub readonly examined: List<Night> = [],
}
  // Next year stays hidden while a canoe can move, and then time stops on the rising.
  claim match @stage {
    :studying => @today == first_blank - 1 and every side: Side { @canoes.at(side) is none }
    :racing(seconds_left) => @today == first_blank - 1 and seconds_left > 0
    :sweeping => first_blank - 1 <= @today < @reef.next_rising()
    :landed => @today == @reef.next_rising()
  }
  // Nobody is anchored on the beach, and a race doesn't go on once both anchors are down.
  claim every side: Side {
    if @is_anchored(side) { @canoes.at(side) is not none }
  }
  claim if @are_both_anchored() { @stage is :sweeping | :landed }
  // These also cover any method that's added later. The reef never changes, only `pass_night`
  // uncovers a night, and only `park` moves a canoe.
  claim every method { @reef == old @reef }
  claim every method except [pass_night] { @today == old @today }
  claim every method except [park] { @canoes == old @canoes }
  // Nothing is told apart unless a player asks.
  claim every method except [lower_line] { @has_line == old @has_line }
  claim every method except [examine] { @examined == old @examined }
  // Only `drop_anchor` drops one. Nothing raises it, or moves its canoe.
  claim every method except [drop_anchor] { @anchored == old @anchored }
  claim every method {
    every side: Side {
      if (old self).is_anchored(side) {
        @is_anchored(side) and @canoes.at(side) == (old @canoes).at(side)
      }
    }
  }

pub fn Round.new(reef: Reef, has_line: Bool = true) -> Round {
  claim result.reef == reef and result.stage == :studying
  claim result.has_line == has_line and result.examined.is_empty()

  Round { reef, has_line }
}

// What has been done in a round. It says nothing of the reef, or of how far a sweep has got.
pub data Play { stage: Stage, canoes: Canoes, anchored: List<Side>, examined: List<Night> }

pub fn Round.play(self) -> Play {
  Play { stage: @stage, canoes: @canoes, anchored: @anchored, examined: @examined }
}

// Returns none for play that would break a round's rules. A sweep starts again from New Year.
pub fn Round.resume(reef: Reef, has_line: Bool, play: Play) -> Round? {
  claim never panics
  claim if result is some(resumed) {
    resumed.reef == reef and resumed.has_line == has_line and resumed.play() == play
  }

  Play { stage, canoes, anchored, examined } = play
  is_possible = match stage {
    :studying => canoes == Canoes()
    :racing(seconds_left) => seconds_left > 0 and not Side.all.all(side => anchored.has(side))
    :sweeping | :landed => true
  }

  if not is_possible or anchored.any(side => canoes.at(side) is none) { return none }
  today: Night = if stage == :landed { reef.next_rising() } else { first_blank - 1 }
  Round { reef, stage, canoes, anchored, today, has_line, examined }
}

// The catch clears every hazard.
pub fn Round.is_stormy(self, night: Night) -> Bool {
  @stage != :landed and @reef.hazards().is_stormy(night)
}

pub fn Round.is_hazy(self, night: Night) -> Bool {
  @stage != :landed and @reef.hazards().has_haze and night < first_blank
}

// A glimmer is a rising or a glow, and nobody has looked to see which.
pub type Water = empty | glimmer | palolo | jellyfish

// What's known of a night that has happened. `turn` and `light` are the moon's.
pub data Sighting { age: Int, turn: F64, light: F64, shape: Text, water: Water }

pub fn Round.sighting(self, night: Night) -> Sighting? {
  claim never panics

  // Every night of a storm gives the same answer, whatever it hides.
  claim (result is none)
    == (night > @today or (@stage != :landed and @reef.hazards().is_stormy(night)))

  // A glow and a rising give the same answer too, until a player has a right to know.
  spec is_rising = night == @reef.secret_rule().rising(year_of(night))
  spec is_glow = @stage != :landed and @reef.hazards().glows_on(night)
  spec is_secret = @reef.hazards().jellyfish is not none
    and not (@has_line or @stage == :landed or @examined.has(night))
  claim if result is some(seen) {
    match seen.water {
      :empty => not is_rising and not is_glow
      :glimmer => is_secret and (is_rising or is_glow)
      :palolo => not is_secret and is_rising
      :jellyfish => not is_secret and is_glow and not is_rising
    }
  }

  // The moon is that night's.
  spec sky = @reef.secret_rule().moon
  claim if result is some(seen) {
    seen.age == sky.age(night)
      and seen.shape == sky.shape_name(night)
      and identical(seen.turn, sky.turn(night))
      and identical(seen.light, sky.light(night))
  }

  if night > @today or @is_stormy(night) { return none }
  moon = @reef.secret_rule().moon
  Sighting {
    age: moon.age(night),
    turn: moon.turn(night),
    light: moon.light(night),
    shape: moon.shape_name(night),
    water: @water(night),
  }
}

fn Round.water(self, night: Night) -> Water {
  is_rising = @reef.secret_rule().rises_on(night)
  if @stage == :landed {
    return if is_rising { :palolo } else { :empty }
  }

  if not is_rising and not @reef.hazards().glows_on(night) { return :empty }
  if @reef.hazards().jellyfish is not none and not @has_line and not @examined.has(night) {
    return :glimmer
  }

  if is_rising { :palolo } else { :jellyfish }
}

// The nights whose tiles are marked, in the order of time.
pub fn Round.marks(self) -> List<Night> {
  claim every night: Night {
    result.has(night) == (@sighting(night) is some(seen) and seen.water != :empty)
  }

  claim every i in 1..result.size { result[i - 1] <= result[i] }

  if @stage == :landed { @reef.past_risings() + [@today] } else { @reef.marks() }
}

// The lagoon is showing this night. While time sweeps forward, it shows no other.
pub fn Round.examine(edit self, night: Night) {
  claim @stage == old @stage
  claim every other: Night {
    other == night or @examined.has(other) == (old @examined).has(other)
  }

  claim if (old self).sighting(night)?.water == some(:glimmer) and @stage != :sweeping {
    @examined.has(night)
  } else {
    identical(self, old self)
  }

  if @stage != :sweeping and @sighting(night)?.water == :glimmer { @examined.push(night) }
}

// A year's line in the list of risings.
pub type Entry = unlisted | not_seen | rose(Night)

pub fn Round.entry(self, year: Year) -> Entry {
  // A date is listed just when its tile says that it's a rising.
  claim every night: Night {
    (result == :rose(night))
      == (year_of(night) == year and @sighting(night)?.water == some(:palolo))
  }

  // "Not seen" waits until its year has no glimmer, which it would show to be a glow.
  claim (result == :not_seen)
    == (@is_stormy(@reef.secret_rule().rising(year)) and every night: Night {
      year_of(night) != year or @sighting(night)?.water != some(:glimmer)
    })

  rising = @reef.secret_rule().rising(year)
  if @is_stormy(rising) {
    is_telling = @reef.hazards().glows().get(year) is some(glow) and @water(glow) == :glimmer
    return if is_telling { :unlisted } else { :not_seen }
  }

  if @sighting(rising)?.water == :palolo { :rose(rising) } else { :unlisted }
}

// What the plumb line and the sign's dates go by, while they may be shown.
pub fn Round.evidence(self) -> Evidence? {
  claim result == if @has_line or @stage == :landed { some(@reef.evidence()) } else { none }

  if @has_line or @stage == :landed { @reef.evidence() } else { none }
}

pub fn Round.lower_line(edit self) {
  claim @has_line == (old @has_line or @stage == :studying) and @stage == old @stage

  if @stage == :studying { @has_line = true }
}

pub fn Round.launch(edit self, seconds: Int) {
  require seconds > 0
  claim @stage == if old @stage == :studying { :racing(seconds) } else { old @stage }

  if @stage == :studying { @stage = :racing(seconds) }
}

pub fn Round.park(edit self, side: Side, night: NextYearNight) {
  claim if old @stage is not :racing(_) { identical(self, old self) }
  claim if @stage is :racing(_)
      and not @is_anchored(side)
      and @canoes.at(side.other()) != some(night) {
    @canoes.at(side) == some(night)
  }

  // It can't shove the other canoe or touch the clock, and trying a taken tile costs nothing.
  claim @canoes.at(side.other()) == old @canoes.at(side.other()) and @stage == old @stage
  claim if old @canoes.at(side.other()) == some(night) { identical(self, old self) }

  if @stage is :racing(_) and not @is_anchored(side) { @canoes.park(side, night) }
}

pub fn Round.count_down(edit self) {
  claim match old @stage {
    :racing(1) => @stage == :sweeping
    :racing(before) => @stage is :racing(after) and after == before - 1
    else => @stage == old @stage
  }

  :racing(seconds_left) = @stage else return
  @stage = if seconds_left > 1 { :racing(seconds_left - 1) } else { :sweeping }
}

pub fn Round.are_both_parked(self) -> Bool {
  claim result == (@canoes.at(:mango) is not none and @canoes.at(:taro) is not none)

  Side.all.all(side => @canoes.at(side) is not none)
}

pub fn Round.is_anchored(self, side: Side) -> Bool { @anchored.has(side) }

pub fn Round.are_both_anchored(self) -> Bool { @is_anchored(:mango) and @is_anchored(:taro) }

pub fn Round.can_drop_anchor(self, side: Side) -> Bool {
  @stage is :racing(_) and @canoes.at(side) is not none and not @is_anchored(side)
}

pub fn Round.drop_anchor(edit self, side: Side) {
  spec is_ready = old @stage is :racing(_) and old @canoes.at(side) is not none
  claim if is_ready { @is_anchored(side) } else { identical(self, old self) }

  // It leaves the other paddler's anchor alone, and their time too, unless they've finished.
  claim @is_anchored(side.other()) == old @is_anchored(side.other())
  claim @stage == if is_ready and @is_anchored(side.other()) { :sweeping } else { old @stage }

  if not @can_drop_anchor(side) { return }
  if @is_anchored(side.other()) { @stage = :sweeping }
  @anchored.push(side)
}

// This anchors nobody, and can't be used to strand the other paddler on the beach.
pub fn Round.end_race_early(edit self) {
  spec is_ready = old @stage is :racing(_)
    and every side: Side { (old @canoes).at(side) is not none }
  claim @stage == if is_ready { :sweeping } else { old @stage }

  if @stage is :racing(_) and @are_both_parked() { @stage = :sweeping }
}

pub fn Round.pass_night(edit self) {
  claim @canoes == old @canoes and @reef == old @reef

  // A sweep neither stalls nor skips a night, and the race can't start again.
  claim if old @stage == :sweeping {
    @today == old @today + 1 and @stage is :sweeping | :landed
  } else {
    identical(self, old self)
  }

  if @stage != :sweeping { return }
  @today += 1
  if @today == @reef.next_rising() { @stage = :landed }
}
