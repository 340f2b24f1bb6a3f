// The voyage that's being played, and the clocks that drive it.
import ./calendar { NextYearNight, Night }
import ./keeping
import ./scoring { Side }
import ./voyage { Rival, Sea, Voyage }

pub var current = keeping.opening_voyage()

// The clock stops while a dialog covers the wall, or the tab is hidden.
var is_paused = false
var is_hidden = false

pub live round = @current.round
pub live reef = @round.reef
pub live marks = @round.marks()
pub live sea = @current.sea
pub live leg = @current.leg
pub live stage = @round.stage
pub live is_racing = @stage is :racing(_)

// Lowering the plumb line counts, or changing rivals would give it back for the same reefs.
pub live has_begun = @leg != :home or @stage != :studying or @current.line_lowered_at is not none

pub fn random_number() -> Int { Random.below(1_000_000) }

pub fn examine(night: Night) { @current.examine(night) }

pub fn refold(wanted: Int) { @current.refold(wanted) }

pub fn lower_line() { @current.lower_line() }

pub fn launch() { @current.launch() }

pub fn park(side: Side, night: NextYearNight) {
  // Nobody gets to paddle in time that isn't being counted.
  claim before Voyage.park(_, _, _) { last is_clock_stopped() returned false }

  if not is_clock_stopped() { @current.park(side, night) }
}

pub fn drop_anchor(side: Side) {
  claim before Voyage.drop_anchor(_, _) { last is_clock_stopped() returned false }

  if not is_clock_stopped() { @current.drop_anchor(side) }
}

pub fn end_race_early() { @current.end_race_early() }

pub fn sail_on() { @current.sail_on() }

// Reefs that haven't been raced on are kept, since they may have come from a link. So is their
// fold.
pub fn start_over(rival: Rival, next_sea: Sea) {
  var next =
    Voyage(if @has_begun { random_number() } else { @current.number }, rival, sea: next_sea)
  if next.round.reef == @reef { next.refold(@current.wall_fold()) }
  @current = next
}

// Carries on with the voyage as another of the tab's pages left it.
pub fn take_up(latest: Voyage) { @current = latest }

pub fn set_paused(should_pause: Bool) { @is_paused = should_pause }

pub fn is_clock_stopped() -> Bool { @is_paused or @is_hidden }

// With `tab.visible` in its place, the clock stays stopped when Back brings the page out of memory.
task notice_hiding {
  loop {
    @is_hidden = not Window.is_visible()
    await Window.wait_for(["visibilitychange", "pageshow"])
  }
}

task count_seconds {
  run while @stage == :studying or @is_racing

  // A new voyage doesn't inherit part of a second of study.
  restart on @is_racing, @sea, @current.rival, @current.number

  loop {
    await let_clock_run(1s)
    @current.pass_second()
  }
}

// Waits until the clock has run for this long in all, however often it stops.
fn let_clock_run(time: Duration) {
  var left = time
  while left > 0s {
    await until not is_clock_stopped()
    start = Clock.monotonic()
    await race(() => await sleep(left), () => { await until is_clock_stopped() })
    left -= Clock.monotonic() - start
  }
}

task sweep {
  run while @stage == :sweeping

  var last_frame = await Window.next_frame(), nights_due = 0.0
  loop {
    now = await Window.next_frame()

    // A hidden tab gets no frames, so a long gap counts as a short one.
    nights_due += min(now - last_frame, 250.0) / 1000.0 * nights_a_second()
    last_frame = now
    while nights_due >= 1.0 {
      @current.pass_night()
      nights_due -= 1.0
    }
  }
}

// Time slows as it passes a canoe, for the suspense.
fn nights_a_second() -> F64 {
  gaps =
    Side.all.filter_map(side => @round.canoes.at(side)).map(night => (night - @round.today).abs())
  min(5.0 + 4.0 * F64(gaps.min() else calendar.year_length), 85.0)
}
