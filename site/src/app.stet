import ./atlas { Leg }
import ./coach { Coach }
import ./edge { FoldButtons }
import ./game
import ./lagoon { Lagoon }
import ./logbook { Logbook }
import ./scoreboard { Scoreboard }
import ./sound
import ./speaker { Speaker, WebAudio }
import ./toolbar { Toolbar }
import ./voyage { Voyage }
import ./wall { Wall }

with Speaker = WebAudio {}

// No pointer, key or button can get round `game.park` or `game.drop_anchor`, which mind the clock.
claim never uses Voyage.park except [game.park]
claim never uses Voyage.drop_anchor except [game.drop_anchor]

// Every note goes through `sound.pluck`, which minds the mute button and the speaker.
claim never uses Speaker.play except [sound.pluck]

view Page() {
  <main
    class="light"
    on.pointerdown={sound.wake()}
    on.pointerup={sound.wake()}
    on.keyup={sound.wake()}
  >
    <header class="lagoon">
      <Lagoon/>
      <h1>"Catch the " <em>"Palolo"</em> " Night"</h1>
      <Toolbar/>
    </header>
    <div class="shore">
      <section class="workshop" class.open-sea={game.sea == :open}>
        <header>
          <h2>
            "{game.current.title(game.leg)} "
            <small>"Reef {Int(game.leg) + 1} of {Leg.all.size}"</small>
          </h2>
          <FoldButtons/>
        </header>
        <Wall/>
      </section>
      <aside>
        <Coach/>
        <Scoreboard/>
        <Logbook/>
      </aside>
    </div>
  </main>
}
