// The game's sounds, which are all made from sliding tones.
import browser
import icons { Icon }
import storage

live is_on = storage.slot("cat-into-box.sound", true)

// A browser allows sound only after a click or a key press, so this is made for the first leap.
var audio: AudioContext? = none

// The pitch slides through each of `pitches` in turn.
fn tone(wave: OscillatorType, pitches: [F64], seconds: F64, volume: F64, delay: F64 = 0.0) {
  if not @is_on.value { return }
  if @audio is none and window.supports("AudioContext") { @audio = AudioContext() }
  context = @audio else return
  start = context.current_time + delay
  source = OscillatorNode(context, type: wave)
  source.frequency.set_value_at_time(pitches[0], start)
  for i in 1..pitches.size {
    source.frequency.exponential_ramp_to_value_at_time(
      pitches[i],
      start + seconds * F64(i) / F64(pitches.size - 1),
    )
  }

  loudness = GainNode(context, gain: 0.0)
  loudness.gain.set_value_at_time(0.0, start)
  loudness.gain.linear_ramp_to_value_at_time(volume, start + seconds * 0.12)
  loudness.gain.linear_ramp_to_value_at_time(0.0, start + seconds)
  muffler = BiquadFilterNode(context, frequency: pitches[0] * 2.0 + 250.0)
  source.connect(muffler)
  muffler.connect(loudness)
  loudness.connect(context.destination)
  source.start(start)
  source.stop(start + seconds)
}

pub fn chirrup() { tone(:sawtooth, [380.0, 520.0, 760.0], 0.2, 0.06) }
pub fn grumble() { tone(:sawtooth, [400.0, 560.0, 440.0, 300.0], 0.55, 0.05) }
pub fn thump(speed: F64) { tone(:sine, [190.0, 70.0], 0.16, min(speed / 2500.0, 0.3)) }

pub fn purr() {
  for i, pitch in [523.25, 659.25, 783.99] {
    tone(:triangle, [pitch], 0.3, 0.07, delay: 0.09 * F64(i))
  }

  for breath in 0..3 {
    tone(:sawtooth, [27.0, 23.0], 0.8, 0.16, delay: 0.3 + 0.85 * F64(breath))
  }
}

pub fn toggle() { @is_on.set(not @is_on.value) }

pub view SoundButton() {
  <button class="ghost" on.click={toggle()}>
    if @is_on.value {
      <Icon name={icons.volume_2}/>"Sound is on"
    } else {
      <Icon name={icons.volume_x}/>"Sound is off"
    }
  </button>
}
