// How the wall is folded, and how its tiles travel to a new fold.
import page
import ./fold { Fold }
import ./game
import ./layout { Layout }

// How long the tiles go on rattling after they've stopped, in milliseconds.
const rattle_time = 260.0

// `chosen` is where the edge has been put, and `shown` glides after it.
pub live chosen: Fold = game.current.wall_fold()
var shown: Fold = game.current.wall_fold()

// How hard the tiles are shaking, from 0 to 1, and the time by which they shake.
pub var rattle = 0.0
pub var frame_time = 0.0

var grabbed_at: Fold = fold.widest
var size = (900.0, 520.0)

pub live layout = Layout { fold: @shown, width: @size.0, height: @size.1 }

// Where the plumb line hangs, if it does. Without it, nothing says that the risings have lined up.
pub live plumb_line: Int? = if @chosen == game.reef.month() and @shown == @chosen {
  game.round.evidence()?.plumb_line()
} else {
  none
}

pub live is_lined_up = @plumb_line is not none

pub fn grab() { @grabbed_at = @chosen }

// `pixels` is the whole distance since the edge was grabbed.
pub fn drag(pixels: Int) { game.refold(@grabbed_at + @layout.slivers_in(F64(pixels))) }

pub fn widen() { game.refold(@chosen + fold.step) }

pub fn narrow() { game.refold(@chosen - fold.step) }

task skip_the_glide {
  restart on @chosen

  if Window.matches_media("(prefers-reduced-motion: reduce)") { @shown = @chosen }
}

task glide {
  run while @shown != @chosen or @rattle > 0.0

  @frame_time = await Window.next_frame()
  loop {
    now = await Window.next_frame()
    elapsed = now - @frame_time
    @frame_time = now
    @rattle = if @shown != @chosen { 1.0 } else { max(@rattle - elapsed / rattle_time, 0.0) }
    still_to_go = F64(@chosen - @shown) * (-elapsed / 55.0).exp()
    @shown = @chosen - still_to_go.trunc().to_int_clamped()
  }
}

task measure {
  await page.watch_rect("#wall", found => {
    if found is some(box) and box.width > 100.0 { @size = (box.width, box.height) }
  })
}
