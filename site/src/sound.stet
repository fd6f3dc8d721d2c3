// A chime for each count, and Auld Lang Syne for a win.
import browser
import storage
import ./game { Ending, first_count }

live setting = storage.slot("sound", true, area: :device)

pub live is_on = @setting.value

// A browser allows sound only after a click or a key press, so this is made for the first note.
var audio: AudioContext? = none

// A note is its pitch in semitones above middle C, and its length in half beats.
const auld_lang_syne: List<(Int, Int)> = [
  (0, 2), (5, 3), (4, 1), (5, 2), (9, 2), (7, 3), (5, 1), (7, 2), (9, 2), (5, 3), (5, 1), (9, 2),
  (12, 2), (14, 6),
]

const sigh: List<(Int, Int)> = [(0, 1), (-1, 1), (-2, 3)]
const rising_scale: List<Int> = [0, 2, 4, 5, 7, 9, 10, 12, 14, 16]
const half_beat = 210ms

pub fn toggle() { @setting.set(not @is_on) }

pub fn call(count: Int) { ring(rising_scale[first_count - count]) }

// Waits until the tune is over, and so falls silent if its caller is stopped.
pub fn play_tune(ending: Ending) {
  await sleep(half_beat)
  for (pitch, length) in if ending == :together { auld_lang_syne } else { sigh } {
    ring(pitch)
    ring(pitch - 12)
    await sleep(half_beat * length)
  }
}

fn ring(pitch: Int) {
  if not @is_on { return }
  if @audio is none and window.supports("AudioContext") { @audio = AudioContext() }
  context = @audio else return
  now = context.current_time
  tone = OscillatorNode(context, frequency: 261.63 * (2.0).pow(F64(pitch) / 12.0), type: :triangle)
  volume = GainNode(context)
  volume.gain.set_value_at_time(0.001, now)
  volume.gain.exponential_ramp_to_value_at_time(0.12, now + 0.01)
  volume.gain.exponential_ramp_to_value_at_time(0.001, now + 1.0)
  tone.connect(volume)
  volume.connect(context.destination)
  tone.start(now)
  tone.stop(now + 1.0)
}
