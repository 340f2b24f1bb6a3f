// The controls that refold the wall.
import icons { Icon }
import extra/panes/divider { Divider }
import ./calendar { slivers }
import ./fold
import ./folding
import ./game

live row_length = "{(F64(folding.chosen) / F64(slivers)).to_fixed(1)} nights a row"

pub view Edge() {
  var has_been_grabbed = false
  live step_pixels = folding.layout.x_of(fold.step) - folding.layout.x_of(0)

  // Against Rufus, the edge takes left and right while it has the focus (keys.stet). So after a
  // drag in a race it gives the focus up, and they go on paddling. Friends don't need this.
  <div
    class="edge"
    style.left="{folding.layout.right_edge()}px"
    on.lostpointercapture={if game.is_racing { Window.focus("wall") }}
  >
    <Divider
      class="handle"
      label="The wall's edge"
      size={folding.chosen}
      least={fold.narrowest}
      most={fold.widest}
      step={@step_pixels.round().to_int_clamped(1, 100)}
      aria-valuetext={@row_length}
      on.grab={
        @has_been_grabbed = true
        folding.grab()
      }
      on.move={folding.drag(value)}
    />
    if game.stage is :racing(seconds_left) {
      <span class="clock" class.urgent={seconds_left <= 5} role="timer" aria-label="Seconds left">
        "{seconds_left}"
      </span>
    }
    <span class="knob" class.beckoning={not @has_been_grabbed}>
      <Icon name={icons.chevrons_left_right}/>
    </span>
  </div>
}

pub view FoldButtons() {
  <div class="fold-buttons">
    <button
      class="icon small"
      aria-label="Shorter rows"
      disabled={folding.chosen == fold.narrowest}
      on.click={folding.narrow()}
    >
      <Icon name={icons.minus}/>
    </button>
    <span class="row-length">{@row_length}</span>
    <button
      class="icon small"
      aria-label="Longer rows"
      disabled={folding.chosen == fold.widest}
      on.click={folding.widen()}
    >
      <Icon name={icons.plus}/>
    </button>
  </div>
}
