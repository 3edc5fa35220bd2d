// The game's sounds, which are all made from sliding tones.
import ./saved
import ./speaker { Speaker, Tone }

// The voices depend only on the count, so they can't tell one dog from another.
pub action bark(count: Size) {
  overlap if running

  for i in 0..count {
    if i > 0 { await sleep(240ms) }
    pitch = 330.0 + 70.0 * F64(i * 2 % 5)
    play(Tone { from: pitch, to: pitch * 0.4, length: 0.2, volume: 0.2, is_gruff: true })
    play(Tone { from: pitch * 0.6, to: pitch * 0.3, length: 0.2, volume: 0.2, is_gruff: true })
  }
}

pub fn rumble() {
  play(Tone { from: 70.0, to: 55.0, length: 0.8, volume: 0.08, is_gruff: true })
}

pub action chime() {
  overlap if running

  play(Tone { from: 784.0, to: 784.0, length: 0.4, volume: 0.15 })
  await sleep(100ms)
  play(Tone { from: 1175.0, to: 1175.0, length: 0.6, volume: 0.15 })
}

fn play(tone: Tone) {
  // A hidden tab starts no sound.
  claim before Speaker.play(_) { last Window.is_visible returned true }

  if saved.settings.has_sound and Window.is_visible() { Speaker.play(tone) }
}
