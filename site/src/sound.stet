// The smallest child's sing-song voice, as a few soft notes.
import browser
import storage
import ./count { Count }
import ./scene { Cue }

live muted = storage.slot("muted", false)
pub live is_muted = @muted.value

pub fn toggle() { @muted.set(not @is_muted) }

// A browser allows sound only after a click or a key press, so this is made for the first note.
var audio: AudioContext? = none

// Pitches are in semitones above middle C. The chant is the falling tune of playgrounds everywhere.
const chant = [7, 7, 4, 9, 7, 7, 4, 4]
const last_word = [0]
const cheat = [15, 18]
const fanfare = [0, 4, 7, 12, 16]
const sigh = [3, 2, 1]

pub fn sing(cue: Cue, count: Count, is_won: Bool) {
  match cue {
    :beat(_, _) if cue.is_cheat(count) => play_notes(cheat)
    :beat(_, _) if cue.is_last_beat(count) => play_notes(last_word)
    :beat(_, beat) => play_notes([chant[beat % chant.size]])
    :end if is_won => play_notes(fanfare)
    :end => play_notes(sigh)
    :start | :out(_) => return
  }
}

fn play_notes(pitches: [Int]) {
  if @is_muted { return }
  if @audio is none and window.supports("AudioContext") { @audio = AudioContext() }
  context = @audio else return
  for index, pitch in pitches {
    start = context.current_time + 0.11 * F64(index)
    tone = OscillatorNode(context, frequency: 261.63 * (F64(pitch) / 12.0).exp2(), type: :triangle)
    volume = GainNode(context)
    volume.gain.set_value_at_time(0.18, start)
    volume.gain.exponential_ramp_to_value_at_time(0.001, start + 0.35)
    tone.connect(volume)
    volume.connect(context.destination)
    tone.start(start)
    tone.stop(start + 0.35)
  }
}
