// What the pointer and the keys do on the wall.
import ./calendar { Night, slivers }
import ./folding
import ./game
import ./scrubbing

pub type Direction = left | right | up | down

// A fingertip is much wider than a tile, so it finds a rising from this many pixels away.
const fingertip = 12.0

pub fn point(event: PointerEvent) {
  if night_under(event) is some(night) { scrubbing.pick(night) }
}

fn night_under(event: PointerEvent) -> Night? {
  for night in game.reef.past_risings() {
    (x, y) = folding.layout.tile(night).middle()
    if event.touch and (x - event.x).hypot(y - event.y) < fingertip { return night }
  }

  folding.layout.night_at(event.x, event.y)
}

pub fn scrub(direction: Direction) {
  if Night.of(scrubbing.night + nights_to_go(direction)) is some(night) { scrubbing.pick(night) }
}

fn nights_to_go(direction: Direction) -> Int {
  row = (folding.chosen + slivers / 2) / slivers
  match direction {
    :left => -1
    :right => 1
    :up => -row
    :down => row
  }
}
