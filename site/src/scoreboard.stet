// Each paddler's buckets, and where their canoe is.
import ./calendar { date }
import ./folding
import ./game
import ./gloating
import ./paddlers { Portrait }
import ./scoring { Side }
import ./wording

pub view Scoreboard() {
  <section class="scoreboard" aria-label="Scores">
    for side in Side.all { <Score side={side}/> }
    if game.current.rival == :neighbor {
      <p class="remark">{gloating.remark(game.current, folding.is_lined_up)}</p>
    }
  </section>
}

view Score(side: Side) {
  live total = game.current.total(side)

  <div class="score side-{side.name}">
    <svg viewBox="-32 -34 64 64" aria-hidden="true"><Portrait side={side}/></svg>
    <div>
      <strong>{game.current.name(side)}</strong>
      <small class="whereabouts">{whereabouts(side)}</small>
    </div>
    <div class="total">
      <b>"{@total} "</b>
      <small>
        if @total == 1 { "bucket" } else { "buckets" }
      </small>
    </div>
  </div>
}

fn whereabouts(side: Side) -> Text {
  if game.current.haul() is some(haul) { return wording.miss(haul, side) }
  if game.round.canoes.at(side) is some(night) { return "parked on {date(night)}" }
  if game.is_racing { return "paddling out" }
  if game.stage != :studying { return "on the beach" }
  match (game.current.rival, side) {
    (:neighbor, :mango) => "on the beach"
    (:neighbor, :taro) if game.sea == :open => game.current.way().title
    (:neighbor, :taro) => game.current.hunch().title
    (:friend, :mango) => "paddles with W A S D"
    (:friend, :taro) => "paddles with the arrows"
  }
}
