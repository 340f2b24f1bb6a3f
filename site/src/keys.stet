// The keys that paddle and anchor the canoes. They work wherever the focus is, since a race leaves
// no time to move it.
import unicode
import widgets/shortcuts { Command, Keys }
import ./game
import ./scoring { Side }
import ./steering { Direction }
import ./voyage { Rival }

type Move = paddle(Side, Direction) | drop_anchor(Side)

// Each is near its paddler's hand. Neither is Enter or Space, which press the focused button.
pub table anchor_key(side: Side) -> Keys {
  :mango => "e"
  :taro  => "l"
}

fn commands(rival: Rival) -> List<Command<Move>> {
  letters = strokes(:mango, ["a", "d", "w", "s"])
  arrows = strokes(if rival == :friend { :taro } else { :mango }, ["left", "right", "up", "down"])
  if rival == :friend { letters + arrows + anchors() } else { letters + arrows }
}

fn strokes(side: Side, keys: [Keys]) -> List<Command<Move>> {
  Direction.all.map(direction => {
    Command {
      id: Move.paddle(side, direction),
      label: "Paddle {direction.name}",
      keys: keys[Int(direction)],
    }
  })
}

fn anchors() -> List<Command<Move>> {
  Side.all.map(side => {
    Command { id: Move.drop_anchor(side), label: "Drop anchor", keys: anchor_key(side) }
  })
}

fn move_for(event: KeyEvent, rival: Rival) -> Move? {
  // No command takes two keys in a row, so the listener has nothing to remember.
  var listener = shortcuts.Listener()
  listener.press(KeyEvent { ..event, key: latin_key(event) }, commands(rival))
}

// A letter of another alphabet stands for the one that an American keyboard has in its position.
fn latin_key(event: KeyEvent) -> Text {
  letter = event.code.strip_prefix("Key") else return event.key
  for typed in event.key.chars {
    if unicode.script(typed) is not :latin | :common { return letter.lower_ascii() }
  }

  event.key
}

pub fn press(event: KeyEvent) {
  if not game.is_racing { return }
  move = move_for(event, game.current.rival) else return
  match move {
    :paddle(side, direction) => steering.paddle(side, direction)
    :drop_anchor(side) => game.drop_anchor(side)
  }
}
