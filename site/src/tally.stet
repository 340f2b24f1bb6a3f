// The end of a voyage.
import fields
import extra/data_table
import widgets/dialog
import ./calendar { date }
import ./game
import ./gloating
import ./paddlers { Portrait }
import ./scoring { Side }
import ./voyage { Haul }
import ./wording

pub data Line { reef: Text, rising: Text, mango: Text, taro: Text }
pub Line is fields.Fields

fn line_for(haul: Haul) -> Line {
  Line {
    reef: game.current.title(haul.leg),
    rising: date(haul.rising),
    mango: outcome(haul, :mango),
    taro: outcome(haul, :taro),
  }
}

fn outcome(haul: Haul, side: Side) -> Text { "{haul.buckets(side)} ({wording.miss(haul, side)})" }

pub view Tally(on.close) {
  live columns = [
    data_table.column("reef", "Reef", sortable: false),
    data_table.column("rising", "They rose", sortable: false),
    data_table.column("mango", game.current.name(:mango), sortable: false),
    data_table.column("taro", game.current.name(:taro), sortable: false),
  ]
  live table = data_table.table(game.current.hauls().map(line_for), line => line.reef, @columns)

  <dialog.Dialog class="tally" aria-label="The final tally" on.close={on.close()}>
    <div class="champions">
      for side in game.current.leaders() {
        <svg class="side-{side.name}" viewBox="-32 -34 64 64" aria-hidden="true">
          <Portrait side={side}/>
        </svg>
      }
    </div>
    <h2>{wording.final_verdict(game.current)}</h2>
    if game.current.rival == :neighbor {
      <p class="farewell">"Rufus: “{gloating.farewell(game.current)}”"</p>
    }
    <data_table.Table table={@table} label="Buckets at each reef" cards={false}/>
    <footer>
      <button on.click={on.close()}>"Back to the wall"</button>
      <button on.click={game.start_over(game.current.rival, game.sea.other())}>
        {wording.sail(game.sea.other())}
      </button>
      <button class="primary" on.click={game.start_over(game.current.rival, game.sea)}>
        "Sail again"
      </button>
    </footer>
  </dialog.Dialog>
}
