// The dates of the risings so far, each marked on a line that runs from January to December.
import ./calendar { Night, date, day_of, full_date, past_years, year_length, year_of }
import ./game
import ./scrubbing

pub view Logbook() {
  <section class="logbook">
    <h3>"The palolo rose on"</h3>
    for year in 0..=past_years {
      match game.round.entry(year) {
        :rose(night) => <Dated night={night}/>
        :not_seen => {
          <p class="not-seen">
            <span>"Year {year + 1}"</span><span class="track"></span><em>"Not seen"</em>
          </p>
        }
        :unlisted => {}
      }
    }
    if game.marks.any(night => game.round.sighting(night)?.water == :glimmer) {
      <p class="hint">"A rising is listed once the lagoon has shown it."</p>
    }
  </section>
}

view Dated(night: Night) {
  live percent = (F64(day_of(night)) + 0.5) * 100.0 / F64(year_length)

  <button
    class="plain"
    aria-label={full_date(night)}
    aria-pressed={night == scrubbing.night}
    on.click={scrubbing.pick(night)}
  >
    <span>"Year {year_of(night) + 1}"</span>
    <span class="track"><span class="dot" style.left="{@percent}%"></span></span>
    <span class="date">{date(night)}</span>
  </button>
}
