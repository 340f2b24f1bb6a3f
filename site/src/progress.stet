// What's saved of a voyage, and how it carries on from that. keeping.stet does the saving.
part of voyage

import json { Json }
import ./round { Play }

// All that's needed to carry on with a voyage. The reefs and their risings are left out, since the
// number and the sea give them. `left_behind` has where the canoes were at each earlier reef.
pub data Progress {
  number: Int,
  rival: Rival,
  sea: Sea,
  left_behind: List<Canoes>,
  play: Play,
  line_lowered_at: Leg?,
  seconds_studied: Int,
  refolded_to: Fold? = none,
}

pub Progress is Json { is_saved = true }

pub fn Voyage.progress(self) -> Progress {
  Progress {
    number: @number,
    rival: @rival,
    sea: @sea,
    left_behind: @earlier_hauls.map(haul => haul.canoes),
    play: @round.play(),
    line_lowered_at: @line_lowered_at,
    seconds_studied: @seconds_studied,
    refolded_to: @refolded_to,
  }
}

// Returns none for progress that would break a voyage's rules, as it may if it was written by hand.
fn Voyage.resume(kept: Progress) -> Voyage? {
  claim never panics
  claim if result is some(resumed) { resumed.progress() == kept and resumed.is_on_its_own_reefs() }

  Progress {
    number,
    rival,
    sea,
    left_behind,
    play,
    line_lowered_at,
    seconds_studied,
    refolded_to,
  } = kept

  leg = try Leg.all.get(left_behind.size)
  if line_lowered_at is some(lowered) and (sea == :calm or Int(lowered) > Int(leg)) { return none }
  if play.stage is :racing(seconds_left) and seconds_left > leg.seconds { return none }

  // A Size leaves the count billions of years of room to grow.
  if Size.of(seconds_studied) is none { return none }
  has_line = sea == :calm or line_lowered_at == leg
  resumed = try Round.resume(reef_for(number, sea, leg), has_line, play)
  if rival == :neighbor and (play.canoes.at(:taro) is not none) != is_rufus_due(leg, play.stage) {
    return none
  }

  if refolded_to is some(width) and fold.settle(width, resumed.reef.month()) != width {
    return none
  }

  earlier_hauls = List.filled_by(left_behind.size, place => {
    haul_at(Leg.all[place], reef_for(number, sea, Leg.all[place]), left_behind[place])
  })

  Voyage {
    number,
    rival,
    sea,
    leg,
    round: resumed,
    line_lowered_at,
    earlier_hauls,
    seconds_studied,
    refolded_to,
  }
}

// Returns none unless what was kept is this voyage, and keeps to its rules.
fn resume_if_same(number: Int, sea: Sea, kept: Progress?) -> Voyage? {
  progress = try kept
  if progress.number == number and progress.sea == sea { Voyage.resume(progress) } else { none }
}

// The voyage that a page opens with. `linked` is the address's number, and `spare` is a random one.
pub fn arrive(linked: Int?, sea: Sea, kept: Progress?, spare: Int) -> Voyage {
  // Whatever was kept, the page gets the address's voyage.
  claim never panics
  claim result.number == (linked else spare) and result.sea == sea and result.is_on_its_own_reefs()

  // That's either just as it was kept, or at its start and against Rufus.
  claim (linked is not none and kept == some(result.progress()))
    or result == Voyage(linked else spare, :neighbor, sea: sea)

  number = linked else return Voyage(spare, :neighbor, sea: sea)
  resume_if_same(number, sea, kept) else Voyage(number, :neighbor, sea: sea)
}

// A reload neither takes anything away nor gives anything back. At most it starts a sweep again.
pub proof fn a_reload_changes_nothing(before: Voyage, spare: Int) {
  require before.is_on_its_own_reefs() and Size.of(before.seconds_studied) is not none

  spec after = arrive(before.number, before.sea, before.progress(), spare)
  claim after.leg == before.leg and after.round.reef == before.round.reef
  claim after.hauls() == before.hauls() and after.progress() == before.progress()
  claim after.wall_fold() == before.wall_fold()
  claim after.round.evidence() == before.round.evidence()
  claim after == before or before.round.stage == :sweeping

  // The save is taken up, and the earlier hauls are made again from the same reefs.
  prove Voyage.resume(before.progress()) == some(after)
  prove after.earlier_hauls == before.earlier_hauls
}

// The voyage that a page goes on with when the tab comes back to it. `held` is the one that it had.
pub fn rejoin(held: Voyage, kept: Progress?) -> Voyage {
  claim never panics

  // It's still the page's own voyage, either as it was left or just as the tab has kept it.
  claim result.number == held.number and result.sea == held.sea
  claim result == held or (kept == some(result.progress()) and result.is_on_its_own_reefs())

  // If nobody has played since, even a sweep goes on from where it was.
  claim if kept == some(held.progress()) { result == held }

  if kept == held.progress() { return held }
  resume_if_same(held.number, held.sea, kept) else held
}

// However stale a page is, going back to it costs no catch, and gives back no plumb line.
pub proof fn going_back_changes_nothing(held: Voyage, latest: Voyage) {
  require held.number == latest.number and held.sea == latest.sea
  require held.is_on_its_own_reefs() and latest.is_on_its_own_reefs()
  require Size.of(latest.seconds_studied) is not none

  spec after = rejoin(held, latest.progress())
  claim after.progress() == latest.progress() and after.round.reef == latest.round.reef
  claim after.hauls() == latest.hauls() and after.line_lowered_at == latest.line_lowered_at
  claim after.wall_fold() == latest.wall_fold()
}
