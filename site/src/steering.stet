// What the pointer and the keys do on the wall.
import browser
import ./calendar { NextYearNight, Night, slivers }
import ./folding
import ./game
import ./scoring { Side }
import ./scrubbing
import ./towing { Contact }

pub type Direction = left | right | up | down

// A fingertip is much wider than a tile, so it finds a mark from this many pixels away.
const fingertip = 12.0

// A hand that means to keep still can stray by this many pixels.
const tremor = 5.0

// `resting_at` is where a canoe was picked up, until it's dragged. Meanwhile it stays on its night,
// though the pointer may be over another.
data Tow { side: Side, resting_at: (F64, F64)? }

// What each pointer is towing, by the pointer's id.
var tows = Map<Int, Tow>()

// The canoe that a pointer last took hold of.
var last_towed = Side.mango

// The latest tile that a canoe was refused, until the pointer moves off it.
pub var refused: Night? = none

// Whose canoe a tap moves. Friends may be sharing a mouse, so it goes to whoever hasn't parked yet,
// and they take turns from reef to reef at going first.
pub live turn: Side = match Side.all.filter(side => game.round.canoes.at(side) is none) {
  _ if game.current.rival == :neighbor => :mango
  [] if game.round.is_anchored(@last_towed) => @last_towed.other()
  [] => @last_towed
  [beached] => beached
  else => Side.all[Int(game.leg) % 2]
}

pub fn press(event: PointerEvent) {
  if game.is_racing and event.button == 0 { grab(event) }
  point(event)
}

fn grab(event: PointerEvent) {
  release(event)
  pressed = canoe_under(event)
  held = @tows.map((_, tow) => tow.side) + game.round.anchored
  side = towing.canoe_for(pressed, @turn, held, game.current.rival) else return
  @tows[event.id] = Tow { side, resting_at: pressed.map(_ => (event.x, event.y)) }
  @last_towed = side
}

// Until both friends have parked, a press is for the tile, even if a canoe is drawn over it.
fn canoe_under(event: PointerEvent) -> Side? {
  if game.current.rival == :neighbor { return none }
  towing.pressed_canoe(try contact(event, :mango), try contact(event, :taro))
}

// A canoe on the beach has none.
fn contact(event: PointerEvent, side: Side) -> Contact? {
  night = try game.round.canoes.at(side)

  // A boat is curved and it rocks, so only the browser knows just what it covers.
  drawn = document.elements_from_point(event.client_x, event.client_y)
  Contact {
    is_on_tile: folding.layout.night_at(event.x, event.y) == night,
    is_on_boat: drawn.any(shape => shape.matches(".side-{side.name} .boat > *")),
    distance: distance_to(night, event),
  }
}

pub fn point(event: PointerEvent) {
  night = night_under(event) else return
  scrubbing.hover(night)
  if @refused != night { @refused = none }
  if game.is_racing and @tows.get(event.id) is some(tow) and is_dragging(tow, event) {
    @tows[event.id] = Tow { side: tow.side, resting_at: none }
    park(tow.side, night)
  }
}

fn is_dragging(tow: Tow, event: PointerEvent) -> Bool {
  (x, y) = tow.resting_at else return true
  has_left_tile = folding.layout.night_at(x, y) != folding.layout.night_at(event.x, event.y)
  has_left_tile and (x - event.x).hypot(y - event.y) > tremor
}

pub fn release(event: PointerEvent) { _ = @tows.swap_remove(event.id) }

// A canoe that's still on the beach sets out for the middle of next year.
pub fn paddle(side: Side, direction: Direction) {
  if not game.is_racing { return }
  from = game.round.canoes.at(side) else (calendar.first_blank + calendar.year_length / 2)
  step = nights_to_go(direction)
  is_blocked = game.round.canoes.at(side.other()) == from + step
  park(side, if is_blocked { from + 2 * step } else { from + step })
}

fn park(side: Side, wanted: Int) {
  if game.round.is_anchored(side) { return }
  night = NextYearNight.of(wanted) else return
  game.park(side, night)
  @refused = if game.round.canoes.at(side.other()) == night { night } else { none }
  scrubbing.pick(night)
}

fn night_under(event: PointerEvent) -> Night? {
  touched = folding.layout.night_at(event.x, event.y)

  // A late rising is within a fingertip of the first blank tiles, and mustn't keep canoes off them.
  if game.is_racing and touched is some(night) and night >= calendar.first_blank { return night }

  if not event.touch { return touched }

  // Two marks may be within a fingertip of each other.
  nearest = game.marks.min_by(night => distance_to(night, event).ordered_bits())
  if nearest is some(night) and distance_to(night, event) < fingertip { night } else { touched }
}

fn distance_to(night: Night, event: PointerEvent) -> F64 {
  (x, y) = folding.layout.tile(night).middle()
  (x - event.x).hypot(y - event.y)
}

// During a race, the same keys paddle a canoe instead.
pub fn scrub(direction: Direction) {
  if game.is_racing { return }
  if Night.of(scrubbing.night + nights_to_go(direction)) is some(night) { scrubbing.pick(night) }
}

fn nights_to_go(direction: Direction) -> Int {
  row = (folding.chosen + slivers / 2) / slivers
  match direction {
    :left => -1
    :right => 1
    :up => -row
    :down => row
  }
}
