// The keys that paddle and anchor the canoes. They work wherever the focus is, since a race leaves
// no time to move it.
import widgets/shortcuts { Command, Keys }
import ./game
import ./scoring { Side }
import ./steering { Direction }

type Move = paddle(Side, Direction) | drop_anchor(Side)

// Each is near its paddler's hand. Neither is Enter or Space, which press the focused button.
pub table anchor_key(side: Side) -> Keys {
  :mango => "e"
  :taro  => "l"
}

var listener = shortcuts.Listener()

live arrow_side: Side = if game.current.rival == :friend { :taro } else { :mango }

live commands = strokes(:mango, ["a", "d", "w", "s"])
  + strokes(@arrow_side, ["left", "right", "up", "down"])
  + anchors()

fn strokes(side: Side, keys: [Keys]) -> List<Command<Move>> {
  Direction.all.map(direction => {
    Command {
      id: Move.paddle(side, direction),
      label: "Paddle {direction.name}",
      keys: keys[Int(direction)],
    }
  })
}

fn anchors() -> List<Command<Move>> {
  if game.current.rival == :neighbor { return [] }
  Side.all.map(side => {
    Command { id: Move.drop_anchor(side), label: "Drop anchor", keys: anchor_key(side) }
  })
}

pub fn press(event: KeyEvent) {
  if not game.is_racing { return }
  move = @listener.press(event, @commands) else return
  match move {
    :paddle(side, direction) => steering.paddle(side, direction)
    :drop_anchor(side) => game.drop_anchor(side)
  }
}
