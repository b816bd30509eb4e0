// Where the page's notes go. It's a port so that a test can listen in its place.
import browser

// A note begins after `delay` seconds, lasts for `length`, and ends at `slide` times its frequency.
pub data Note { frequency: F64, length: F64, volume: F64, delay: F64, slide: F64 }

pub port Loudspeaker {
  play(note: Note)
}

// A browser allows sound only after a click or a key press, so this is made for the first note.
var audio: AudioContext? = none

pub data WebAudio {}

pub WebAudio is Loudspeaker {
  fn play(self, note: Note) {
    if loudspeaker.audio is none and window.supports("AudioContext") {
      loudspeaker.audio = AudioContext()
    }

    context = loudspeaker.audio else return
    start = context.current_time + note.delay
    end = start + note.length
    wave = OscillatorNode(context, type: :sine)
    wave.frequency.set_value_at_time(note.frequency, start)
    wave.frequency.exponential_ramp_to_value_at_time(note.frequency * note.slide, end)
    envelope = GainNode(context)
    envelope.gain.set_value_at_time(0.0, start)
    envelope.gain.linear_ramp_to_value_at_time(note.volume, start + 0.01)
    envelope.gain.exponential_ramp_to_value_at_time(0.0005, end)
    wave.connect(envelope)
    envelope.connect(context.destination)
    wave.start(start)
    wave.stop(end)
  }
}
