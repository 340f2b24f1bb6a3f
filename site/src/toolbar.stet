// The buttons in the lagoon's sky.
import icons { Icon }
import widgets/dialog
import ./game
import ./help { Help }
import ./sound
import ./voyage { Rival, Sea }
import ./wording

pub view Toolbar() {
  var shows_help = false
  live other_sea = game.sea.other()

  fn show_help(should_show: Bool) {
    @shows_help = should_show
    game.set_paused(should_show)
  }

  <nav aria-label="Game">
    if game.current.rival == :neighbor {
      <button aria-label="Play a friend" on.click={start_over(:friend, game.sea)}>
        <Icon name={icons.users}/><span>"Play a friend"</span>
      </button>
    } else {
      <button aria-label="Play Rufus" on.click={start_over(:neighbor, game.sea)}>
        <Icon name={icons.bird}/><span>"Play Rufus"</span>
      </button>
    }
    <button
      class="sea"
      aria-label={wording.sail(@other_sea)}
      title={wording.sail(@other_sea)}
      on.click={start_over(game.current.rival, @other_sea)}
    >
      <Icon name={if @other_sea == :open { icons.waves_horizontal } else { icons.tree_palm }}/>
      <span>{wording.sail(@other_sea)}</span>
    </button>
    <button class="icon" aria-label="Mute" aria-pressed={sound.is_muted} on.click={sound.toggle()}>
      <Icon name={if sound.is_muted { icons.volume_x } else { icons.volume_2 }}/>
    </button>
    <button class="icon" aria-label="How to play" on.click={show_help(true)}>"?"</button>
  </nav>
  if @shows_help { <Help on.close={show_help(false)}/> }
  <dialog.ConfirmDialog/>
}

action start_over(rival: Rival, sea: Sea) {
  skip if running

  if game.has_begun {
    game.set_paused(true)
    is_sure = await dialog.confirm(
      "Start a new voyage?",
      detail: "The buckets from this one go back in the sea.",
      accept: "Start over",
      decline: "Keep playing",
    )
    game.set_paused(false)
    if not is_sure { return }
  }

  game.start_over(rival, sea)
}
