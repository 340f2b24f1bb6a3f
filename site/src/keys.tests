// A page test can't give a key's position, so these ask what a key means.
fn meaning(key: Str, code: Str) -> Move? { move_for(KeyEvent { key, code }, :friend) }

test "in a French layout, the key that types a paddles left, from Q's position" {
  expect meaning("a", "KeyQ") == :paddle(:mango, :left)
  expect meaning("q", "KeyA") is none
}

test "in a Russian layout, the key in D's position paddles right" {
  expect meaning("в", "KeyD") == :paddle(:mango, :right)
}

const positions = ["KeyW", "KeyA", "KeyS", "KeyD", "KeyE", "KeyL"]

const moves: List<Move> = [
  :paddle(:mango, :up), :paddle(:mango, :left), :paddle(:mango, :down), :paddle(:mango, :right),
  :drop_anchor(:mango), :drop_anchor(:taro),
]

test "the letters of other alphabets paddle and anchor by their positions" {
  letters = each(
    ["ц", "ф", "ы", "в", "у", "д"],  // Russian
    ["Ц", "Ф", "І", "В", "У", "Д"],  // Ukrainian, with Caps Lock
    ["ς", "α", "σ", "δ", "ε", "λ"],  // Greek
    ["ص", "ش", "س", "ي", "ث", "م"],  // Arabic
    ["ไ", "ฟ", "ห", "ก", "ำ", "ส"],  // Thai
    // Hindi, whose vowels are combining marks
    ["\u{0948}", "\u{094b}", "\u{0947}", "\u{094d}", "ा", "त"],
  )
  for i, code in positions {
    key = letters[i]
    expect meaning(key, code) == moves[i]
    expect meaning(key, "KeyQ") is none and meaning(key, "Semicolon") is none
    expect move_for(KeyEvent { key, code, ctrl: true }, :friend) is none
  }
}

test "Latin letters go by letter wherever they are, and nothing else goes by position" {
  for code in positions {
    for i, key in ["w", "a", "s", "d", "e", "l"] { expect meaning(key, code) == moves[i] }
    for key in ["z", "é", "ğ", "ı", ".", "€", "Dead", ""] { expect meaning(key, code) is none }
  }
}

test "between friends, a key means the same with Shift held, whatever it then types" {
  typed = each(
    ["W", "A", "S", "D", "E", "L"],
    ["Ц", "Ф", "Ы", "В", "У", "Д"],                              // Russian
    ["Dead", "Α", "Σ", "Δ", "Ε", "Λ"],                           // Greek
    ["\u{064b}", "\u{0650}", "\u{064d}", "]", "\u{064f}", "/"],  // Arabic
    ["\"", "ฤ", "ฆ", "ฏ", "ฎ", "ศ"],                             // Thai
  )
  for i, code in positions {
    press = KeyEvent { key: typed[i], code, shift: true }
    expect move_for(press, :friend) == moves[i] and move_for(press, :neighbor) is none
    for chord in [
      KeyEvent { ..press, ctrl: true },
      KeyEvent { ..press, alt: true },
      KeyEvent { ..press, meta: true },
    ] {
      expect move_for(chord, :friend) is none
    }
  }
}

test "Shift gives no meaning to Dvorak's punctuation, or to a Latin letter that has none" {
  (key, code) = each(("<", "KeyW"), (">", "KeyE"), ("Q", "KeyA"), ("É", "KeyW"))
  expect move_for(KeyEvent { key, code, shift: true }, :friend) is none
}
