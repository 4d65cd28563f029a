// Plays a note for each firing, as a lab plays its electrodes through a loudspeaker. The further
// east a cell's favorite place, the higher its note, so a run is a scale and a sweep is a quick
// one.
import browser
import ../rules/favorites { Favorite }
import ../rules/span { Span }
import ./lab
import ./lineup

// The notes of a pentatonic scale never clash, whichever cells fire together.
const semitones = [0, 2, 4, 7, 9]
const lowest_pitch = 196.0
const bins_to_a_note = 4

const note_seconds = 0.16
const loudness = 0.05

pub var is_on = false

// A browser allows sound only after a click or a key press, so this is made when it's turned on.
var audio: AudioContext? = none

pub fn toggle() {
  @is_on = not @is_on
  if @audio is none and window.supports("AudioContext") { @audio = AudioContext() }
}

// Sounds each cell that fires in the span once. In the spotlight, only the chosen cell sounds.
pub fn play(span: Span) {
  context = @audio else return
  if not @is_on { return }

  for cell, favorite in lab.study.favorites {
    is_sounded = if lineup.is_spotlit { cell == lineup.chosen } else { favorite is not none }
    if is_sounded and lab.cells[cell].count(span) > 0 { ring(context, pitch_of(favorite)) }
  }
}

fn pitch_of(favorite: Favorite?) -> F64 {
  note = (favorite?.bin() else 0) / bins_to_a_note
  steps = 12 * (note / semitones.size) + semitones[note % semitones.size]
  lowest_pitch * (F64(steps) / 12.0).exp2()
}

fn ring(context: AudioContext, pitch: F64) {
  now = context.current_time
  tone = OscillatorNode(context, frequency: pitch, type: :triangle)
  volume = GainNode(context)
  volume.gain.set_value_at_time(loudness, now)
  volume.gain.exponential_ramp_to_value_at_time(loudness / 100.0, now + note_seconds)
  tone.connect(volume)
  volume.connect(context.destination)
  tone.start(now)
  tone.stop(now + note_seconds)
}
