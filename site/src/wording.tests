import ./gloating
import ./voyage { Rival, play_round }

// Plays a reef for each pair of misses, which are Mango's and Taro's. None stays on the beach.
fn played(rival: Rival, misses: [(Int?, Int?)]) -> Voyage {
  var sailed = Voyage(7, rival)
  for (mango, taro) in misses {
    sailed.sail_on()
    play_round(edit sailed, mango, taro: taro)
  }

  sailed
}

test "the voyage goes to whoever has more buckets, and not to whoever won more reefs" {
  sailed = played(:friend, [(8, 9), (-30, none), (1, 0), (none, none)])
  expect sailed.hauls().map(haul => verdict(sailed, haul)) == [
    "Mango fills 1 bucket!",
    "Mango fills 1 bucket!",
    "Taro fills 5 buckets!",
    "Nobody left the beach",
  ]
  expect final_verdict(sailed) == "Taro wins, 5 buckets to 2!"
}

test "level totals are a draw" {
  sailed = played(:friend, [(0, 1), (3, -1), (none, 8), (-4, 4)])
  expect final_verdict(sailed) == "All square, at 7 buckets each"
  expect gloating.farewell(sailed) == "Let's call it a draw that I won."
}

test "Rufus crows if he wins, and makes excuses if he loses" {
  idle = played(:neighbor, [(none, none); 4])
  expect final_verdict(idle) == "Rufus wins, 4 buckets to 0!"
  expect gloating.farewell(idle) == "I shall be announcing this every morning, at dawn."

  perfect = played(:neighbor, [(0, none); 4])
  expect final_verdict(perfect) == "You win, 20 buckets to 0!"
  expect gloating.farewell(perfect) == "Best of nine? I was molting."
}
