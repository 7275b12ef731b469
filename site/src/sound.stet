// The sounds of wood, made from a few tones that die away quickly.
import browser
import ./attempt { Outcome }
import ./preferences

// The times are in seconds.
type Tone { pitch: F64, length: F64, volume: F64, delay: F64 = 0.0 }

// Each bar has its own note, from a pentatonic scale.
const pitches: [F64; 12] = [
  196.0, 220.0, 261.6, 293.7, 329.6, 392.0, 440.0, 523.3, 587.3, 659.3, 784.0, 880.0,
]

// A struck bar also rings at 2.76 times its note, which is what makes it sound wooden.
fn tap(pitch: F64, volume: F64, delay: F64 = 0.0) -> List<Tone> {
  [
    Tone { pitch, length: 0.13, volume, delay },
    Tone { pitch: pitch * 2.76, length: 0.05, volume: volume / 2.0, delay },
  ]
}

fn tones_for(outcome: Outcome) -> List<Tone> {
  // Every outcome has a sound, and a refusal's has the trembler's note.
  claim not result.is_empty()
  claim if outcome.trembler() is some(bar) {
    any tone in result { identical(tone.pitch, pitches[bar]) }
  }

  match outcome {
    :slid(move) => tap(pitches[move.bar], 0.16)
    :at_end(_) => tap(150.0, 0.14)
    :knocked(_, bar, _) | :held(bar) =>
      tap(115.0, 0.35) + [0.07, 0.14, 0.21].flat_map(delay => tap(pitches[bar], 0.04, delay: delay))
    :opened => List.filled_by(5, i => Tone {
      pitch: pitches[7 + i],
      length: 1.4,
      volume: 0.09,
      delay: 0.13 * F64(i),
    })
  }
}

// A browser allows sound only after a click or a key press, so this is made for the first sound.
var audio: AudioContext? = none

// What the browser throws is a panic, which would undo the push, unless that very call has a catch.
// A tone only reaches the speaker once the rest has worked.
fn ring(context: AudioContext, tone: Tone) {
  start = context.current_time + tone.delay
  source = OscillatorNode(context, frequency: tone.pitch) catch _ { return }
  level = GainNode(context) catch _ { return }
  level.gain.set_value_at_time(tone.volume, start) catch _ { return }
  level.gain.exponential_ramp_to_value_at_time(0.001, start + tone.length) catch _ { return }
  source.start(start) catch _ { return }
  source.stop(start + tone.length) catch _ { return }
  source.connect(level) catch _ { return }
  level.connect(context.destination) catch _ { return }
}

// A finger's press doesn't count as a click, so a context that was made for one starts out asleep.
action wake(context: AudioContext) {
  restart if running

  await context.resume() catch _ { return }
}

// If the browser refuses, the game goes on in silence.
pub fn play(outcome: Outcome) {
  if not preferences.chosen.has_sound { return }
  if @audio is none and window.supports("AudioContext") {
    @audio = AudioContext() catch _ { return }
  }

  context = @audio else return
  if context.state == :suspended { wake(context) }
  for tone in tones_for(outcome) { ring(context, tone) }
}
