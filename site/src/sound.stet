// The page's sounds. Each follows a change of state, so the rest of the page needn't know of them.
import storage
import ./folding
import ./game
import ./scrubbing
import ./speaker { Note, Speaker }

// If it can't be saved, it lasts until a reload. A notice would cover the game.
live muting = storage.slot("muted", false, shows_notice: false)
pub live is_muted = @muting.value

pub fn toggle() { @muting.set(not @is_muted) }

pub fn wake() { Speaker.wake() }

fn pluck(frequency: F64, delay: F64, length: F64, loudness: F64) {
  // A speaker that's asleep would save its notes up, and play them all at once when it woke.
  claim before Speaker.play(_) { last Speaker.is_awake() returned true }

  if not @is_muted and Speaker.is_awake() {
    Speaker.play(Note { frequency, delay, length, loudness })
  }
}

// The notes are in semitones from the C above middle C, and are `gap` seconds apart.
fn play(notes: [Int], gap: F64) {
  for i, note in notes {
    pluck(523.25 * (F64(note) / 12.0).exp2(), F64(i) * gap, 0.5, 0.09)
  }
}

task clatter {
  run while folding.rattle > 0.4

  loop {
    pluck(1700.0 + F64(Random.below(1900)), F64(Random.below(25)) / 1000.0, 0.035, 0.04)

    // Waiting for a frame too keeps a hidden tab, whose tiles never settle, from clattering on.
    await sleep(25ms)
    _ = await Window.next_frame()
  }
}

task snap {
  run while folding.is_lined_up

  play([0, 7, 12, 16], 0.05)
}

task bubble {
  run while scrubbing.has_risen

  play([7, 9, 12, 14, 16, 19, 21, 24], 0.035)
}

task glow {
  run while scrubbing.has_jellyfish

  play([-3, -8], 0.14)
}

task beat_the_drum {
  restart on game.stage

  if game.stage is :racing(seconds_left) {
    pluck(if seconds_left <= 5 { 392.0 } else { 262.0 }, 0.0, 0.09, 0.16)
  }
}

task splash {
  restart on game.round.canoes

  if game.is_racing { pluck(175.0, 0.0, 0.16, 0.14) }
}

task fanfare {
  run while game.stage == :landed

  await sleep(600ms)
  haul = game.current.haul() else return
  is_lost = game.current.rival == :neighbor and haul.buckets(:mango) == 0
  if is_lost { play([-5, -6, -7, -8], 0.24) } else { play([0, 4, 7, 12, 7, 12, 16], 0.13) }
}
