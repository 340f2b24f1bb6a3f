// The sign beside the wall, which says what to do next.
import icons { Icon }
import widgets/shortcuts { KeyCaps }
import ./calendar { date, day_name }
import ./folding
import ./game
import ./keys
import ./scoring { Side }
import ./steering
import ./tally { Tally }
import ./voyage { Haul }
import ./wording

pub view Coach() {
  <section class="coach" aria-live="polite" tabindex="-1">
    match game.stage {
      :studying => <Studying/>
      :racing(_) => <Racing/>
      :sweeping => {
        <h3>"Time sweeps forward…"</h3>
        <p>"Anchors are down. Watch the water."</p>
      }
      :landed => if game.current.haul() is some(haul) { <Landed haul={haul}/> }
    }
  </section>
}

view Studying() {
  fn launch() {
    game.launch()
    Window.focus("wall")
  }

  // The button is about to be disabled, which would leave nothing with the focus.
  fn lower_line() {
    game.lower_line()
    Window.focus("wall")
  }

  if folding.is_lined_up {
    <h3>"They line up!"</h3>
    <p>
      "Each row is now one moon. " <Season/>
      " Follow the plumb line down to the one blank tile that fits."
    </p>
  } else if game.sea == :open {
    <Hazards/>
  } else if game.leg != :home {
    <h3>"A stranger moon"</h3>
    <p>
      "This reef has a month and a season of its own. "
      <strong>"Drag the edge"</strong> " until the moon's stripes stand upright."
      if game.current.rival == :neighbor { " The longer you take, the better Rufus will guess." }
    </p>
  } else {
    <h3>"When will the worms rise next?"</h3>
    <p>
      "Each tile is a night, so run your finger along them. Then "
      <strong>"drag the wall's brass edge"</strong> " until the four risings stand in a column."
    </p>
  }
  <footer class.crowded={game.sea == :open}>
    <button class.primary={folding.is_lined_up} on.click={launch()}>"Launch the canoes"</button>
    if game.sea == :open {
      <button disabled={not game.current.can_lower_line()} on.click={lower_line()}>
        "Lower the plumb line"
      </button>
    }
    <small>"{game.leg.seconds} seconds to park"</small>
  </footer>
}

view Hazards() {
  match game.leg {
    :home => {
      <h3>"No hazard, and no hints"</h3>
      <p>
        <strong>"Drag the edge"</strong> " until the risings stand in a column. Without the "
        "voyage's one plumb line, nothing will say when they do."
      </p>
    }
    :second => {
      <h3>"Storms"</h3>
      <p>
        "Grey tiles are storms, when there was only rain to see. One of them hides a rising, but "
        "the three that were seen are enough."
      </p>
    }
    :third => {
      <h3>"Jellyfish"</h3>
      <p>
        "Four of these marks are only jellyfish, which line up at a wrong width. "
        <strong>"Point at a mark"</strong> " to see which it is in the lagoon."
      </p>
    }
    :last => {
      <h3>"Storms, jellyfish and haze"</h3>
      <p>
        "A grey storm hides one rising. Four marks are jellyfish, so point at each. Haze hides the "
        "tiles' moons, but not the lagoon's."
      </p>
    }
  }
}

view Racing() {
  live is_beached = game.round.canoes.at(steering.turn) is none

  if game.current.rival == :neighbor {
    <h3>"Park your canoe!"</h3>
    <p>
      "Tap one of next year's blank tiles, or use the arrow keys. A tile holds only one canoe. "
      <Season/>
    </p>
  } else {
    <h3>"Park, then drop your anchor!"</h3>
    <p>
      "A tap moves "
      <strong class="turn side-{steering.turn.name}">{game.current.name(steering.turn)}</strong>
      ". Or use " <span class="letters">"W A S D"</span> " for Mango, and the arrows for Taro. "
      <Season/>
    </p>
  }
  <footer>
    if game.current.rival == :neighbor {
      <button
        class="primary"
        disabled={not game.round.are_both_parked()}
        on.click={game.end_race_early()}
      >
        "Drop anchors"
      </button>
    } else {
      for side in Side.all { <AnchorButton side={side}/> }
    }
    <button
      class="icon"
      aria-label="A night earlier"
      disabled={@is_beached}
      on.click={steering.paddle(steering.turn, :left)}
    >
      <Icon name={icons.arrow_left}/>
    </button>
    <button
      class="icon"
      aria-label="A night later"
      disabled={@is_beached}
      on.click={steering.paddle(steering.turn, :right)}
    >
      <Icon name={icons.arrow_right}/>
    </button>
  </footer>
}

view AnchorButton(side: Side) {
  live name = game.current.name(side)

  // The button is about to be disabled, which would leave nothing with the focus.
  fn drop() {
    game.drop_anchor(side)
    Window.focus("wall")
  }

  <button
    class="plain anchor side-{side.name}"
    aria-label="Drop {@name}'s anchor"
    aria-keyshortcuts={keys.anchor_key(side)}
    disabled={not game.round.can_drop_anchor(side)}
    on.click={drop()}
    // A tap makes no click while the other friend has a finger on the wall.
    on.pointerup={
      is_on_button = 0.0 <= event.x <= event.width and 0.0 <= event.y <= event.height
      if event.touch and is_on_button { drop() }
    }
  >
    <Icon name={icons.anchor}/>{@name}<KeyCaps keys={keys.anchor_key(side)}/>
  </button>
}

view Season() {
  season = game.round.evidence()?.season() else return

  "Past risings fell between "
  <strong>{day_name(season.least)}</strong>
  " and "
  <strong>{day_name(season.most)}</strong>
  "."
}

view Landed(haul: Haul) {
  var shows_tally = false

  <h3 class="verdict">{wording.verdict(game.current, haul)}</h3>
  <p>
    "The palolo rose on " <strong>{date(haul.rising)}</strong> ". {wording.secret(haul.rule)}"
  </p>
  <footer>
    if game.current.next_leg() is some(next) {
      <button class="primary" on.click={game.sail_on()}>
        "Sail on to {game.current.title(next)}"
      </button>
    } else {
      <button class="primary" on.click={@shows_tally = true}>"See the final tally"</button>
    }
  </footer>
  if @shows_tally { <Tally on.close={@shows_tally = false}/> }
}
