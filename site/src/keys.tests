// A page test can't give a key's position, so these ask what a key means.
fn meaning(key: Str, code: Str) -> Move? { move_for(KeyEvent { key, code }, :friend) }

test "in a French layout, the key that types a paddles left, from Q's position" {
  expect meaning("a", "KeyQ") == :paddle(:mango, :left)
  expect meaning("q", "KeyA") is none
}

test "in a Russian layout, the key in D's position paddles right" {
  expect meaning("в", "KeyD") == :paddle(:mango, :right)
}
