// Honks, crashes and a fanfare, all made from plain tones.
import browser
import storage
import ./rules/goose { Goose }
import ./rules/journey { Event }

live saved_mute = storage.slot("muted", false)

pub live is_muted = @saved_mute.value

// A browser allows sound only after a click or a key press, so this is made for the first tone.
var audio: AudioContext? = none

pub fn toggle() { @saved_mute.set(not @is_muted) }

// Each goose has a voice of its own, and a gosling's is much higher.
pub fn honk(goose: Goose, delay: F64 = 0.0) {
  pitch = (if goose.is_gosling() { 720.0 } else { 290.0 }) + F64(Int(goose) * 7 % 11) * 14.0
  tone(:sawtooth, pitch * 0.8, pitch * 1.15, delay, 0.07)
  tone(:sawtooth, pitch * 1.2, pitch, delay + 0.06, 0.2)
}

pub fn mark(event: Event) {
  match event {
    :drops_out(goose) => honk(goose)
    :follows(goose, _) => honk(goose, delay: 0.35)
    :slides(piece, _) =>
      tone(:triangle, 900.0 - F64(piece.pounds) * 11.0, 70.0, F64(Int(piece)) * 0.05, 0.5)
    :enters(_) | :squall(_) | :halts | :lifts_off(_, _) | :stays_down(_) => {}
  }
}

pub fn fanfare() {
  for i, pitch in [392.0, 523.25, 659.25, 783.99] {
    tone(:square, pitch, pitch, F64(i) * 0.16, if i == 3 { 0.9 } else { 0.2 })
  }
}

// A tone that glides from one pitch to another as it dies away. The times are in seconds.
fn tone(wave: OscillatorType, from: F64, to: F64, delay: F64, length: F64) {
  if @is_muted { return }
  if @audio is none and window.supports("AudioContext") { @audio = AudioContext() }
  context = @audio else return
  start = context.current_time + delay
  voice = OscillatorNode(context, type: wave)
  voice.frequency.set_value_at_time(from, start)
  voice.frequency.exponential_ramp_to_value_at_time(to, start + length)
  volume = GainNode(context)
  volume.gain.set_value_at_time(0.06, start)
  volume.gain.exponential_ramp_to_value_at_time(0.004, start + length)
  voice.connect(volume)
  volume.connect(context.destination)
  voice.start(start)
  voice.stop(start + length)
}
