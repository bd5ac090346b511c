// A few soft notes, and when they're played.
import browser
import storage
import ./attempt
import ./feasting

// A pentatonic scale, in hertz. Each watcher that's fooled climbs one note.
const scale = [392.0, 440.0, 523.25, 587.33, 659.25, 783.99, 880.0]

live muted = storage.slot("muted", false)
pub live is_muted = @muted.value

// A browser allows sound only after a click or a key press, so this is made for the first note.
var audio: AudioContext? = none

pub fn toggle() { @muted.set(not @is_muted) }

task gulp_as_jaws_shut {
  run while feasting.have_jaws_shut

  gulp()
}

var fooled_before = 0

task chime_for_each_fooled {
  restart on attempt.survey.fooled

  if attempt.survey.fooled > @fooled_before { chime(attempt.survey.fooled) }
  @fooled_before = attempt.survey.fooled
}

fn chime(fooled: Int) {
  pitch = scale[min(fooled, scale.size) - 1]
  play(pitch, pitch, 0.7, 0.1)
}

fn gulp() {
  play(190.0, 45.0, 0.45, 0.5)
  play(900.0, 200.0, 0.08, 0.15)
}

fn play(from_pitch: F64, to_pitch: F64, seconds: F64, loudness: F64) {
  if @is_muted { return }
  if @audio is none and window.supports("AudioContext") { @audio = AudioContext() }
  context = @audio else return
  now = context.current_time
  tone = OscillatorNode(context, type: :sine)
  tone.frequency.set_value_at_time(from_pitch, now)
  tone.frequency.exponential_ramp_to_value_at_time(to_pitch, now + seconds)
  volume = GainNode(context)
  volume.gain.set_value_at_time(loudness, now)
  volume.gain.exponential_ramp_to_value_at_time(0.001, now + seconds)
  tone.connect(volume)
  volume.connect(context.destination)
  tone.start(now)
  tone.stop(now + seconds)
}
