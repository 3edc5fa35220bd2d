// Every sound leaves through this port, so that a test can listen.
import browser

// Pitches are in hertz, and times are in seconds.
pub data Tone { from: F64, to: F64, length: F64, volume: F64, is_gruff: Bool = false }

pub port Speaker {
  // The tone starts at once, since the tab might be hidden by any later time.
  play(tone: Tone)
}

// A browser allows sound only after a click or a key press, so this is made for the first tone.
var audio: AudioContext? = none

pub data WebAudio {}

pub WebAudio is Speaker {
  fn play(self, tone: Tone) { synthesize(tone) }
}

fn synthesize(tone: Tone) {
  if @audio is none and window.supports("AudioContext") { @audio = AudioContext() }
  context = @audio else return
  start = context.current_time
  end = start + tone.length

  voice = OscillatorNode(context, type: if tone.is_gruff { :sawtooth } else { :triangle })
  voice.frequency.set_value_at_time(tone.from, start)
  voice.frequency.exponential_ramp_to_value_at_time(tone.to, end)

  muffle = BiquadFilterNode(context, frequency: tone.from * 3.0, q: 5.0)
  loudness = GainNode(context)
  loudness.gain.set_value_at_time(0.001, start)
  loudness.gain.exponential_ramp_to_value_at_time(tone.volume, start + 0.025)
  loudness.gain.exponential_ramp_to_value_at_time(0.001, end)

  voice.connect(muffle)
  muffle.connect(loudness)
  loudness.connect(context.destination)
  voice.start(start)
  voice.stop(end)
}
