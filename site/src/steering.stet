// What the pointer and the keys do on the wall.
import ./calendar { Night, slivers }
import ./folding
import ./scrubbing

pub type Direction = left | right | up | down

pub fn point(event: PointerEvent) {
  if folding.layout.night_at(event.x, event.y) is some(night) { scrubbing.pick(night) }
}

pub fn scrub(direction: Direction) {
  if Night.of(scrubbing.night + nights_to_go(direction)) is some(night) { scrubbing.pick(night) }
}

fn nights_to_go(direction: Direction) -> Int {
  row = (folding.chosen + slivers / 2) / slivers
  match direction {
    :left => -1
    :right => 1
    :up => -row
    :down => row
  }
}
