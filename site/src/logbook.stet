// The dates of the risings so far, each marked on a line that runs from January to December.
import ./calendar { Night, date, day_of, full_date, year_length, year_of }
import ./game
import ./scrubbing

pub view Logbook() {
  live latest: List<Night> = if game.stage == :landed { [game.round.today] } else { [] }

  <section class="logbook">
    <h3>"The palolo rose on"</h3>
    for night in game.reef.past_risings() + @latest {
      percent = (F64(day_of(night)) + 0.5) * 100.0 / F64(year_length)
      <button
        class="plain"
        aria-label={full_date(night)}
        aria-pressed={night == scrubbing.night}
        on.click={scrubbing.pick(night)}
      >
        <span>"Year {year_of(night) + 1}"</span>
        <span class="track"><span class="dot" style.left="{percent}%"></span></span>
        <span class="date">{date(night)}</span>
      </button>
    }
  </section>
}
