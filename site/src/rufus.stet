// When Rufus parks, and what he goes by. He picks his tile in calm_rufus.stet or open_rufus.stet,
// which are told only what he may know on that sea.
part of voyage

import ./calm_rufus { Hunch }
import ./open_rufus { Way }
import ./round { Stage }
import ./streams

// He takes this long to paddle out, which is a quick rival's chance to get the best tile.
const paddling_seconds = 4

// On every reef there's still time to answer Rufus's move.
claim every leg: Leg { leg.seconds >= paddling_seconds + 5 }

// Whether he should have parked by this stage of a round.
fn is_rufus_due(leg: Leg, stage: Stage) -> Bool {
  match stage {
    :studying => false
    :racing(seconds_left) => seconds_left <= leg.seconds - paddling_seconds
    :sweeping | :landed => true
  }
}

// The home reef is for learning on, so there the neighbor never catches on.
pub fn Voyage.hunch(self) -> Hunch {
  if @leg == :home { :lost } else { calm_rufus.hunch_after(@seconds_studied) }
}

// On the open sea he has no hunches. He reads the wall, on the first reef too.
pub fn Voyage.way(self) -> Way {
  claim result
    == if @line_lowered_at == some(@leg) or @seconds_studied >= 40 {
      Way.plumbing
    } else if @seconds_studied >= 15 {
      Way.halving
    } else {
      Way.copying
    }

  open_rufus.way_after(@seconds_studied, @line_lowered_at == @leg)
}

// Where he parks as the race's current second runs out, if he's due then.
fn Voyage.rufus_move(self) -> NextYearNight? {
  :racing(seconds_left) = @round.stage else return none
  is_paddling = @rival == :neighbor and @round.canoes.at(:taro) is none
  if not (is_paddling and is_rufus_due(@leg, :racing(seconds_left - 1))) { return none }

  taken = @round.canoes.at(:mango)
  if @sea == :open {
    proof reading_a_fair_reef(@round.reef, @way())
    return open_rufus.choose(@round.reef.evidence(), @way(), taken)
  }

  var rng = streams.start(@number, :calm_rufus(@leg))
  calm_rufus.choose(@round.reef.next_rising(), @hunch(), u16.wrap(rng.next()), taken)
}

// On the open sea he parks where the seen risings lead him, or a night later if that's taken.
// Following the line leads him to the very night, and copying never comes within one.
spec fn Voyage.has_rufus_read_the_wall(self) -> Bool {
  wanted = open_rufus.favorite(@round.reef.evidence(), @way())
  berth = if @round.canoes.at(:mango) == some(wanted) { wanted + 1 } else { wanted }
  @round.canoes.at(:taro) == some(berth)
    and (@way() != :plumbing or wanted == @round.reef.next_rising())
    and (@way() != :copying or (wanted - @round.reef.next_rising()).abs() >= 2)
}

// On the calm sea he misses by as much as his hunch says, so a bluff doesn't give the night away.
spec fn Voyage.has_rufus_followed_his_hunch(self) -> Bool {
  @round.canoes.at(:taro) is some(berth)
    and @hunch().least_miss <= (berth - @round.reef.next_rising()).abs() <= @hunch().most_miss + 1
}

// Whatever the hunches' table says, he leaves the very night free unless he's sure, and anyone
// within a week beats him at home, or when he's bluffing.
spec fn Voyage.has_rufus_left_a_chance(self) -> Bool {
  berth = @round.canoes.at(:taro) else return false
  miss = (berth - @round.reef.next_rising()).abs()
  (miss > 0 or @hunch() == :sure) and if @leg == :home or @hunch() == :lost { miss > 7 }
}

// On a fair reef, there's always a next night for him to take.
proof fn reading_a_fair_reef(fair: Reef, way: Way) {
  spec wanted = open_rufus.favorite(fair.evidence(), way)
  claim wanted < calendar.last_night
  claim if way == :plumbing { wanted == fair.next_rising() }
  claim if way == :copying { (wanted - fair.next_rising()).abs() >= 2 }

  reef.the_past_points_to_one_night(fair, wanted)
  reef.the_past_points_to_one_night(fair, fair.next_rising())
}
