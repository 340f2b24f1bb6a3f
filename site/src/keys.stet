// Who gets a key during a race. The keys that paddle and anchor work wherever the focus is, since a
// race leaves no time to move it. At other times, every key is left to whatever has the focus.
import browser
import unicode
import widgets/shortcuts { Command, Keys }
import ./game
import ./scoring { Side }
import ./steering { Direction }
import ./voyage { Rival }

type Move = paddle(Side, Direction) | drop_anchor(Side)

// A key goes to one of these alone, though the browser still acts on one that the focus leaves.
type Taker = racer(Move) | focus | browser

// Every key of a race comes here first, so no control can take it, even one that's added later.
task hear_the_race {
  run while game.is_racing and not game.is_clock_stopped()

  window.on_keydown(event => hand_over(event), capture: true)
}

fn hand_over(event: KeyboardEvent) {
  // If the focused button has been disabled, Stet's own listener sends a copy of the key to what's
  // round it. If that listener is ahead of this one, the copy has already been taken. If it's
  // behind, as it is after a reload in a race, `stop_immediate_propagation` keeps the key from it.
  if event.default_prevented { return }

  pressed = KeyEvent {
    key: event.key,
    code: event.code,
    shift: event.shift_key,
    ctrl: event.ctrl_key,
    alt: event.alt_key,
    meta: event.meta_key,
  }

  match taker(pressed, game.current.rival, is_on_resting_edge()) {
    :focus => {}
    :browser => event.stop_propagation()
    :racer(move) => {
      event.stop_immediate_propagation()
      event.prevent_default()
      make(move)
    }
  }
}

fn taker(pressed: KeyEvent, rival: Rival, is_on_edge: Bool) -> Taker {
  match rival {
    // Friends share the focus, so it never decides who gets a key. Nor may the wall swallow an
    // arrow that's meant for the browser, such as Alt+Left.
    :friend => if pressed.ctrl or pressed.alt or pressed.meta { return :browser }

    // A player who is alone and has gone to the edge means to refold.
    :neighbor => if is_on_edge and pressed.key is "ArrowLeft" | "ArrowRight" { return :focus }
  }

  if move_for(pressed, rival) is some(move) { :racer(move) } else { :focus }
}

// An edge that's being dragged has the focus too, but has no use for the arrows.
fn is_on_resting_edge() -> Bool {
  document.active_element?.matches(".handle:not(.dragging)") else false
}

fn make(move: Move) {
  match move {
    :paddle(side, direction) => steering.paddle(side, direction)
    :drop_anchor(side) => game.drop_anchor(side)
  }
}

fn move_for(pressed: KeyEvent, rival: Rival) -> Move? {
  key = try plain_key(pressed, rival)

  // No command takes two keys in a row, so the listener has nothing to remember.
  var listener = shortcuts.Listener()
  listener.press(KeyEvent { ..pressed, key, shift: false }, commands(rival))
}

// What a key stands for, apart from its alphabet and Shift. A letter of another alphabet stands for
// the one that an American keyboard has in its position.
fn plain_key(pressed: KeyEvent, rival: Rival) -> Text? {
  // Shift stops a key against Rufus, but one friend mustn't be able to switch off the other's.
  if pressed.shift and rival == :neighbor { return none }

  letter = pressed.code.strip_prefix("Key") else return pressed.key
  if pressed.shift and is_shifted_sign(pressed.key) { return letter.lower_ascii() }
  for typed in pressed.key.chars {
    if unicode.script(typed) is not :latin | :common { return letter.lower_ascii() }
  }

  pressed.key
}

// With Shift, some letters of those alphabets give way to an accent or a sign, as Arabic's does to
// / in L's position. But < and > are Dvorak's, whose keys there aren't letters at all.
fn is_shifted_sign(key: Str) -> Bool {
  if key == "<" or key == ">" { return false }
  key == "Dead" or key.chars.list().all(typed => unicode.script(typed) == :common)
}

// Each is near its paddler's hand. Neither is Enter or Space, which press the focused button.
pub table anchor_key(side: Side) -> Keys {
  :mango => "e"
  :taro  => "l"
}

fn commands(rival: Rival) -> List<Command<Move>> {
  letters = strokes(:mango, ["a", "d", "w", "s"])
  arrows = strokes(if rival == :friend { :taro } else { :mango }, ["left", "right", "up", "down"])
  if rival == :friend { letters + arrows + anchors() } else { letters + arrows }
}

fn strokes(side: Side, keys: [Keys]) -> List<Command<Move>> {
  Direction.all.map(direction => {
    Command {
      id: Move.paddle(side, direction),
      label: "Paddle {direction.name}",
      keys: keys[Int(direction)],
    }
  })
}

fn anchors() -> List<Command<Move>> {
  Side.all.map(side => {
    Command { id: Move.drop_anchor(side), label: "Drop anchor", keys: anchor_key(side) }
  })
}
