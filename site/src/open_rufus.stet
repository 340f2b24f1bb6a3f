// Rufus on the open sea, where he isn't told the answer. He's handed the evidence and nothing else,
// so he can't use a hidden night or next year.
import ./calendar { NextYearNight, day_of, first_blank, last_night, night_count }
import ./evidence { Evidence }

pub table Way | title: Str {
  copying     | "is copying the last date"
  halving     | "is going halfway"
  plumbing    | "is following the line"
}

pub table way_after(seconds: Int, is_line_lowered: Bool) -> Way {
  0..=14  | false => :copying
  15..=39 | false => :halving
  _       | _     => :plumbing
}

pub fn choose(seen: Evidence, way: Way, taken: NextYearNight?) -> NextYearNight {
  claim some(result) != taken

  wanted = favorite(seen, way)
  if taken != wanted { return wanted }

  // No reef rises as late as the year's last night, but any evidence gets an answer.
  if wanted < last_night { wanted + 1 } else { wanted - 1 }
}

pub fn favorite(seen: Evidence, way: Way) -> NextYearNight {
  spec day = day_of(result)
  spec before = day - seen.season().least
  spec after = seen.season().most - day
  claim match way {
    :copying => day == day_of(seen.latest())
    :halving => after == before or after == before + 1
    :plumbing => seen.points_to(result) or every night: NextYearNight { not seen.points_to(night) }
  }

  // However he reads it, he keeps within the dates that were seen.
  claim before >= 0 and after >= 0

  season = seen.season()
  if way == :copying { return first_blank + day_of(seen.latest()) }
  if way == :plumbing {
    for night in first_blank..night_count {
      if seen.points_to(night) { return night }
    }
  }

  first_blank + (season.least + season.most) / 2
}
