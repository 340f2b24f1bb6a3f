// Which night the lagoon is showing.
import ./calendar { Night }
import ./game

var picked: Night = max(game.reef.rule.rising(0) - 36, 0)

// Until someone picks a night, the page shows how by drifting up to the first rising.
var is_drifting = not Window.matches_media("(prefers-reduced-motion: reduce)")

pub live night: Night = @picked
pub live sighting = game.round.sighting(@night)
pub live has_risen = @sighting?.has_risen else false

pub live description: Text = match @sighting {
  none => "Still to come"
  some(seen) => {
    water = if seen.has_risen { "The palolo have risen!" } else { "Empty water." }
    "{water} Moon {seen.age.with_noun("night", "nights")} old, {seen.shape}."
  }
}

pub fn pick(wanted: Night) {
  @is_drifting = false
  @picked = wanted
}

task drift {
  run while @is_drifting and not @has_risen

  loop {
    await sleep(110ms)
    @picked += 1
  }
}
