// What the pointer and the keys do on the wall.
import ./calendar { NextYearNight, Night, slivers }
import ./folding
import ./game
import ./scoring { Side }
import ./scrubbing

pub type Direction = left | right | up | down

// A fingertip is much wider than a tile, so it finds a rising from this many pixels away.
const fingertip = 12.0

// The canoe that each pointer is towing, by the pointer's id.
var tows = Map<Int, Side>()

pub fn press(event: PointerEvent) {
  if game.is_racing and event.button == 0 { @tows[event.id] = :mango }
  point(event)
}

pub fn point(event: PointerEvent) {
  night = night_under(event) else return
  scrubbing.hover(night)
  if @tows.get(event.id) is some(side) { park(side, night) }
}

pub fn release(event: PointerEvent) { _ = @tows.swap_remove(event.id) }

// A canoe that's still on the beach sets out for the middle of next year.
pub fn paddle(side: Side, direction: Direction) {
  if not game.is_racing { return }
  from = game.round.canoes.at(side) else (calendar.first_blank + calendar.year_length / 2)
  step = nights_to_go(direction)
  is_blocked = game.round.canoes.at(side.other()) == from + step
  park(side, if is_blocked { from + 2 * step } else { from + step })
}

fn park(side: Side, wanted: Int) {
  night = NextYearNight.of(wanted) else return
  game.park(side, night)
  scrubbing.pick(night)
}

fn night_under(event: PointerEvent) -> Night? {
  for night in game.reef.past_risings() {
    (x, y) = folding.layout.tile(night).middle()
    if event.touch and (x - event.x).hypot(y - event.y) < fingertip { return night }
  }

  folding.layout.night_at(event.x, event.y)
}

// During a race, the same keys paddle a canoe instead.
pub fn scrub(direction: Direction) {
  if game.is_racing { return }
  if Night.of(scrubbing.night + nights_to_go(direction)) is some(night) { scrubbing.pick(night) }
}

fn nights_to_go(direction: Direction) -> Int {
  row = (folding.chosen + slivers / 2) / slivers
  match direction {
    :left => -1
    :right => 1
    :up => -row
    :down => row
  }
}
