// Rufus, the rooster next door. On the calm sea he's told the answer and misses it on purpose, by
// less the longer his rival has spent studying the wall.
import ./calendar { NextYearNight }

pub table Hunch | title: Str                | least_miss: Int | most_miss: Int {
  lost          | "is bluffing"             | 9               | 40
  curious       | "is peeking at your wall" | 3               | 8
  warm          | "is getting warm"         | 1               | 2
  sure          | "has all but cracked it"  | 0               | 1
}

pub table hunch_after(seconds: Int) -> Hunch {
  0..=14  => :lost
  15..=29 => :curious
  30..=49 => :warm
  else    => :sure
}

pub fn choose(
  rising: NextYearNight,
  hunch: Hunch,
  luck: u16,
  taken: NextYearNight?,
) -> NextYearNight {
  claim some(result) != taken
  claim hunch.least_miss <= (result - rising).abs() <= hunch.most_miss + 1

  miss = hunch.least_miss + Int(luck) / 2 % (hunch.most_miss - hunch.least_miss + 1)
  direction = if luck % 2 == 0 { 1 } else { -1 }
  favorite = away_from(rising, direction * miss)
  if taken == favorite { away_from(rising, direction * (miss + 1)) } else { favorite }
}

// Goes the other way if the year ends first.
fn away_from(rising: NextYearNight, nights: Int) -> NextYearNight {
  NextYearNight.of(rising + nights) else (rising - nights)
}
