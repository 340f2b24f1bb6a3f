// The keys that paddle and anchor the canoes. They work wherever the focus is, since a race leaves
// no time to move it.
import browser
import unicode
import widgets/shortcuts { Command, Keys }
import ./game
import ./scoring { Side }
import ./steering { Direction }
import ./voyage { Rival }

type Move = paddle(Side, Direction) | drop_anchor(Side)

// Each is near its paddler's hand. Neither is Enter or Space, which press the focused button.
pub table anchor_key(side: Side) -> Keys {
  :mango => "e"
  :taro  => "l"
}

fn commands(rival: Rival) -> List<Command<Move>> {
  letters = strokes(:mango, ["a", "d", "w", "s"])
  arrows = strokes(if rival == :friend { :taro } else { :mango }, ["left", "right", "up", "down"])
  if rival == :friend { letters + arrows + anchors() } else { letters + arrows }
}

fn strokes(side: Side, keys: [Keys]) -> List<Command<Move>> {
  Direction.all.map(direction => {
    Command {
      id: Move.paddle(side, direction),
      label: "Paddle {direction.name}",
      keys: keys[Int(direction)],
    }
  })
}

fn anchors() -> List<Command<Move>> {
  Side.all.map(side => {
    Command { id: Move.drop_anchor(side), label: "Drop anchor", keys: anchor_key(side) }
  })
}

fn move_for(event: KeyEvent, rival: Rival) -> Move? {
  // No command takes two keys in a row, so the listener has nothing to remember.
  var listener = shortcuts.Listener()

  // One friend mustn't be able to switch off the other's keys.
  shift = event.shift and rival == :neighbor
  listener.press(KeyEvent { ..event, key: latin_key(event), shift }, commands(rival))
}

// A letter of another alphabet stands for the one that an American keyboard has in its position.
fn latin_key(event: KeyEvent) -> Text {
  letter = event.code.strip_prefix("Key") else return event.key
  if event.shift and is_shifted_sign(event.key) { return letter.lower_ascii() }
  for typed in event.key.chars {
    if unicode.script(typed) is not :latin | :common { return letter.lower_ascii() }
  }

  event.key
}

// With Shift, some letters of those alphabets give way to an accent or a sign, as Arabic's does to
// / in L's position. But < and > are Dvorak's, whose keys there aren't letters at all.
fn is_shifted_sign(key: Str) -> Bool {
  if key == "<" or key == ">" { return false }
  key == "Dead" or key.chars.list().all(typed => unicode.script(typed) == :common)
}

// Against Rufus, a key comes here only if the control that has the focus leaves it.
pub fn press(event: KeyEvent) {
  if not game.is_racing or game.current.rival == :friend { return }
  if move_for(event, :neighbor) is some(move) { make(move) }
}

fn make(move: Move) {
  match move {
    :paddle(side, direction) => steering.paddle(side, direction)
    :drop_anchor(side) => game.drop_anchor(side)
  }
}

// Friends share the focus, so their keys are taken before they reach whatever has it.
task hear_the_friends {
  run while game.is_racing and game.current.rival == :friend and not game.is_clock_stopped()

  window.on_keydown(event => intercept(event), capture: true)
}

fn intercept(event: KeyboardEvent) {
  // If the focused button has been disabled, Stet first sends a copy of the key to what's round it.
  if event.default_prevented { return }

  // These are the browser's, so the wall mustn't take them either.
  if event.ctrl_key or event.alt_key or event.meta_key {
    event.stop_propagation()
    return
  }

  pressed = KeyEvent { key: event.key, code: event.code, shift: event.shift_key }
  move = move_for(pressed, :friend) else return
  event.stop_propagation()
  event.prevent_default()
  make(move)
}
