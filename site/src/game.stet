// The voyage that's being played, and the clocks that drive it.
import router
import ./calendar { NextYearNight }
import ./scoring { Side }
import ./voyage { Rival, Voyage }

pub var current = Voyage(linked_number() else random_number(), :neighbor)

// The clock stops while a dialog covers the wall.
var is_paused = false

pub live round = @current.round
pub live reef = @round.reef
pub live leg = @current.leg
pub live stage = @round.stage
pub live is_racing = @stage is :racing(_)
pub live has_begun = @leg != :home or @stage != :studying

fn linked_number() -> Int? { (try router.query("voyage")).to_int() }

fn random_number() -> Int { Random.below(1_000_000) }

pub fn launch() { @current.launch() }

pub fn park(side: Side, night: NextYearNight) {
  // Nobody gets to paddle in time that isn't being counted.
  claim before Voyage.park(_, _, _) { last is_clock_stopped() returned false }

  if not is_clock_stopped() { @current.park(side, night) }
}

pub fn drop_anchors() { @current.drop_anchors() }

pub fn sail_on() { @current.sail_on() }

// Reefs that haven't been raced on are kept, since they may have come from a link.
pub fn start_over(rival: Rival) {
  @current = Voyage(if @has_begun { random_number() } else { @current.number }, rival)
}

pub fn set_paused(should_pause: Bool) { @is_paused = should_pause }

fn is_clock_stopped() -> Bool { @is_paused }

task count_seconds {
  run while (@stage == :studying or @is_racing) and not @is_paused
  restart on @is_racing

  loop {
    await sleep(1s)
    if Window.is_visible() { @current.pass_second() }
  }
}

task sweep {
  run while @stage == :sweeping

  var last_frame = await Window.next_frame(), nights_due = 0.0
  loop {
    now = await Window.next_frame()

    // A hidden tab gets no frames, so a long gap counts as a short one.
    nights_due += min(now - last_frame, 250.0) / 1000.0 * nights_a_second()
    last_frame = now
    while nights_due >= 1.0 {
      @current.pass_night()
      nights_due -= 1.0
    }
  }
}

// Time slows as it passes a canoe, for the suspense.
fn nights_a_second() -> F64 {
  gaps =
    Side.all.filter_map(side => @round.canoes.at(side)).map(night => (night - @round.today).abs())
  min(5.0 + 4.0 * F64(gaps.min() else calendar.year_length), 85.0)
}
