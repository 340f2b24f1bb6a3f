// The keys that paddle the canoes. They work wherever the focus is, since a race leaves no time to
// move it.
import widgets/shortcuts { Command, Keys }
import ./game
import ./scoring { Side }
import ./steering { Direction }

var listener = shortcuts.Listener()

live arrow_side: Side = if game.current.rival == :friend { :taro } else { :mango }

live commands =
  strokes(:mango, ["a", "d", "w", "s"]) + strokes(@arrow_side, ["left", "right", "up", "down"])

fn strokes(side: Side, keys: [Keys]) -> List<Command<(Side, Direction)>> {
  Direction.all.map(direction => {
    Command { id: (side, direction), label: "Paddle {direction.name}", keys: keys[Int(direction)] }
  })
}

pub fn press(event: KeyEvent) {
  if not game.is_racing { return }
  (side, direction) = @listener.press(event, @commands) else return
  steering.paddle(side, direction)
}
