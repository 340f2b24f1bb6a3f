// Which night the lagoon is showing.
import ./calendar { Night }
import ./game
import ./round { Water }

var picked: Night = opening_night()

// Until someone picks a night, the page shows how by drifting up to the first rising. It doesn't
// where that would examine a mark for the player.
var is_drifting = false

// A mouse that's resting on the wall mustn't scrub away from the catch as soon as it's landed.
var is_celebrating = false

pub live night: Night = if game.stage == :sweeping { game.round.today } else { @picked }
pub live sighting = game.round.sighting(@night)
pub live has_risen = @sighting?.water == :palolo
pub live has_jellyfish = @sighting?.water == :jellyfish
pub live is_stormy = game.round.is_stormy(@night)

pub live description: Text = match @sighting {
  none if @is_stormy => "A storm. There's only rain to see."
  none => "Still to come"
  some(seen) => {
    "{describe(seen.water)} Moon {seen.age.with_noun("night", "nights")} old, {seen.shape}."
  }
}

table describe(water: Water) -> Str {
  :empty     => "Empty water."
  :glimmer   => "Something glimmers."
  :palolo    => "The palolo have risen!"
  :jellyfish => "Only jellyfish."
}

pub fn pick(wanted: Night) {
  @is_drifting = false
  @picked = wanted
  game.examine(wanted)
}

pub fn hover(wanted: Night) {
  if not (@is_celebrating and game.stage == :landed) { pick(wanted) }
}

fn first_mark() -> Night { game.reef.marks()[0] }

// This is a little over a moon before the first mark.
fn opening_night() -> Night { max(first_mark() - 36, 0) }

task arrive {
  restart on game.reef

  @picked = opening_night()
  @is_drifting = game.round.sighting(first_mark())?.water == :palolo
    and not Window.matches_media("(prefers-reduced-motion: reduce)")
}

task celebrate {
  run while game.stage == :landed

  @is_drifting = false
  @picked = game.round.today
  @is_celebrating = true
  await sleep(4s)
  @is_celebrating = false
}

task drift {
  run while @is_drifting and @picked < first_mark()

  loop {
    await sleep(110ms)
    @picked += 1
  }
}
