// The game's sounds, which are all made from sliding tones.
import browser
import ./saved

// A browser allows sound only after a click or a key press, so this is made for the first tone.
var audio: AudioContext? = none

// Pitches are in hertz, and times are in seconds.
data Tone { from: F64, to: F64, length: F64, volume: F64, delay: F64 = 0.0, is_gruff: Bool = false }

// The voices depend only on the count, so they can't tell one dog from another.
pub fn bark(count: Size) {
  for i in 0..count {
    (pitch, delay) = (330.0 + 70.0 * F64(i * 2 % 5), 0.24 * F64(i))
    play(Tone { from: pitch, to: pitch * 0.4, length: 0.2, volume: 0.2, delay, is_gruff: true })
    play(Tone {
      from: pitch * 0.6,
      to: pitch * 0.3,
      length: 0.2,
      volume: 0.2,
      delay,
      is_gruff: true,
    })
  }
}

pub fn rumble() {
  play(Tone { from: 70.0, to: 55.0, length: 0.8, volume: 0.08, is_gruff: true })
}

pub fn chime() {
  play(Tone { from: 784.0, to: 784.0, length: 0.4, volume: 0.15 })
  play(Tone { from: 1175.0, to: 1175.0, length: 0.6, volume: 0.15, delay: 0.1 })
}

fn play(tone: Tone) {
  if not saved.settings.has_sound { return }
  if @audio is none and window.supports("AudioContext") { @audio = AudioContext() }
  context = @audio else return
  start = context.current_time + tone.delay
  end = start + tone.length

  voice = OscillatorNode(context, type: if tone.is_gruff { :sawtooth } else { :triangle })
  voice.frequency.set_value_at_time(tone.from, start)
  voice.frequency.exponential_ramp_to_value_at_time(tone.to, end)

  muffle = BiquadFilterNode(context, frequency: tone.from * 3.0, q: 5.0)
  loudness = GainNode(context)
  loudness.gain.set_value_at_time(0.001, start)
  loudness.gain.exponential_ramp_to_value_at_time(tone.volume, start + 0.025)
  loudness.gain.exponential_ramp_to_value_at_time(0.001, end)

  voice.connect(muffle)
  muffle.connect(loudness)
  loudness.connect(context.destination)
  voice.start(start)
  voice.stop(end)
}
