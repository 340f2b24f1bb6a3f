// What the pointer and the keys do on the wall.
import ./calendar { NextYearNight, Night, slivers }
import ./folding
import ./game
import ./scoring { Side }
import ./scrubbing
import ./towing

pub type Direction = left | right | up | down

// A fingertip is much wider than a tile, so it finds a rising from this many pixels away.
const fingertip = 12.0

// The canoe that each pointer is towing, by the pointer's id.
var tows = Map<Int, Side>()

// The canoe that was last put somewhere by a pointer.
var last_towed = Side.mango

// The latest tile that a canoe was refused, until the pointer moves off it.
pub var refused: Night? = none

// Whose canoe a tap moves. Friends may be sharing a mouse, so it goes to whoever hasn't parked yet,
// and they take turns from reef to reef at going first.
pub live turn: Side = match Side.all.filter(side => game.round.canoes.at(side) is none) {
  _ if game.current.rival == :neighbor => :mango
  [] => @last_towed
  [beached] => beached
  else => Side.all[Int(game.leg) % 2]
}

pub fn press(event: PointerEvent) {
  if game.is_racing and event.button == 0 {
    grab(event.id, canoe_to_pick_up(night_under(event)) else @turn)
  }

  point(event)
}

fn grab(pointer: Int, wanted: Side) {
  _ = @tows.swap_remove(pointer)
  side = towing.canoe_for(wanted, @tows.values(), game.current.rival) else return
  @tows[pointer] = side
  @last_towed = side
}

fn canoe_to_pick_up(night: Night?) -> Side? {
  if not game.round.are_both_parked() { return none }
  Side.all.first_where(
    side => game.current.is_steered_by_hand(side) and game.round.canoes.at(side) == night
  )
}

pub fn point(event: PointerEvent) {
  night = night_under(event) else return
  scrubbing.hover(night)
  if @refused != night { @refused = none }
  if game.is_racing and @tows.get(event.id) is some(side) { park(side, night) }
}

pub fn release(event: PointerEvent) { _ = @tows.swap_remove(event.id) }

// A canoe that's still on the beach sets out for the middle of next year.
pub fn paddle(side: Side, direction: Direction) {
  if not game.is_racing { return }
  from = game.round.canoes.at(side) else (calendar.first_blank + calendar.year_length / 2)
  step = nights_to_go(direction)
  is_blocked = game.round.canoes.at(side.other()) == from + step
  park(side, if is_blocked { from + 2 * step } else { from + step })
}

fn park(side: Side, wanted: Int) {
  night = NextYearNight.of(wanted) else return
  game.park(side, night)
  @refused = if game.round.canoes.at(side.other()) == night { night } else { none }
  scrubbing.pick(night)
}

fn night_under(event: PointerEvent) -> Night? {
  touched = folding.layout.night_at(event.x, event.y)

  // A late rising is within a fingertip of the first blank tiles, and mustn't keep canoes off them.
  if game.is_racing and touched is some(night) and night >= calendar.first_blank { return night }

  for night in game.reef.past_risings() {
    (x, y) = folding.layout.tile(night).middle()
    if event.touch and (x - event.x).hypot(y - event.y) < fingertip { return night }
  }

  touched
}

// During a race, the same keys paddle a canoe instead.
pub fn scrub(direction: Direction) {
  if game.is_racing { return }
  if Night.of(scrubbing.night + nights_to_go(direction)) is some(night) { scrubbing.pick(night) }
}

fn nights_to_go(direction: Direction) -> Int {
  row = (folding.chosen + slivers / 2) / slivers
  match direction {
    :left => -1
    :right => 1
    :up => -row
    :down => row
  }
}
