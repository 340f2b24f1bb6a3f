import ./atlas { Leg }
import ./edge { FoldButtons }
import ./game
import ./wall { Wall }

view Page() {
  <main class="light">
    <h1>"Catch the Palolo Night"</h1>
    <div class="shore">
      <section class="workshop">
        <header>
          <h2>"{game.leg.title} " <small>"Reef {Int(game.leg) + 1} of {Leg.all.size}"</small></h2>
          <FoldButtons/>
        </header>
        <Wall/>
      </section>
    </div>
  </main>
}
