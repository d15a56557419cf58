// The roundhouse's few sounds, which are all made from plain tones.
import browser
import storage
import ./motion { Motion }

live setting = storage.slot("turntable.sound", true)
pub live is_on = @setting.value

pub fn toggle() { @setting.set(not @is_on) }

// A browser allows sound only after a click or a key press, so this is made for the first tone.
var audio: AudioContext? = none

// Times are in seconds from now.
data Tone { pitch: F64, start: F64 = 0.0, length: F64, volume: F64 }

const clank = [
  Tone { pitch: 98.0, length: 0.18, volume: 0.14 },
  Tone { pitch: 415.0, length: 0.06, volume: 0.04 },
  Tone { pitch: 87.0, start: 0.11, length: 0.2, volume: 0.1 },
]

const bell = [
  Tone { pitch: 784.0, length: 0.6, volume: 0.035 },
  Tone { pitch: 1882.0, length: 0.25, volume: 0.012 },
]

// A short blast and then a long one, on a chord of three pipes.
const whistle: List<Tone> = [554.0, 698.0, 831.0].flat_map(pitch => [
  Tone { pitch, length: 0.3, volume: 0.04 },
  Tone { pitch, start: 0.25, length: 1.5, volume: 0.05 },
])

pub fn announce(beginning: Motion) {
  if not @is_on { return }
  match beginning {
    :transfer(..) => play(clank)
    :arrival(_) => play(bell)
    :departure(..) => play(whistle)
  }
}

fn play(tones: [Tone]) {
  if @audio is none and window.supports("AudioContext") { @audio = AudioContext() }
  context = @audio else return
  for tone in tones {
    start = context.current_time + tone.start
    source = OscillatorNode(context, frequency: tone.pitch, type: :triangle)
    volume = GainNode(context, gain: 0.0)
    volume.gain.set_value_at_time(0.0, start)
    volume.gain.linear_ramp_to_value_at_time(tone.volume, start + tone.length / 20.0)
    volume.gain.exponential_ramp_to_value_at_time(0.001, start + tone.length)
    source.connect(volume)
    volume.connect(context.destination)
    source.start(start)
    source.stop(start + tone.length)
  }
}
