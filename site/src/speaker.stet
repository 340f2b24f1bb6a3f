// The device's speaker. It's a port so that a test can listen to it.
import browser

// `delay` and `length` are in seconds.
pub data Note { frequency: F64, delay: F64, length: F64, loudness: F64 }

pub port Speaker {
  wake()
  is_awake() -> Bool
  play(note: Note)
}

pub data WebAudio {}

var audio: AudioContext? = none

pub WebAudio is Speaker {
  // A browser allows sound only after a click or a key press, so this is called at each of those.
  fn wake(self) {
    if speaker.audio is none and window.supports("AudioContext") { speaker.audio = AudioContext() }
    if speaker.audio is some(context) and context.state != :running { resume(context) }
  }

  fn is_awake(self) -> Bool { speaker.audio?.state == :running }

  fn play(self, note: Note) {
    context = speaker.audio else return
    start = context.current_time + note.delay
    tone = OscillatorNode(context, frequency: note.frequency, type: :triangle)
    volume = GainNode(context)
    volume.gain.set_value_at_time(note.loudness, start)
    volume.gain.exponential_ramp_to_value_at_time(0.001, start + note.length)
    tone.connect(volume)
    volume.connect(context.destination)
    tone.start(start)
    tone.stop(start + note.length)
  }
}

action resume(context: AudioContext) {
  // A try that comes too early stays unanswered, and mustn't hold up the next.
  restart if running

  // The game goes on in silence if the device has no sound to give.
  _ = await context.resume() catch _ { return }
}
