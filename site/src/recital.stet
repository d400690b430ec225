// The smallest child counts out loud, a beat at a time.
import ./play
import ./scene { Cue, cues }
import ./sound

// The moment that the recital has reached. It stays at the end until something else happens.
pub var cue: Cue? = none

pub live is_playing = recite.running

pub fn toggle() {
  if recite.running { stop() } else { recite() }
}

pub fn stop() {
  recite.stop()
  @cue = none
}

pub fn clear_if_over() {
  if not recite.running { @cue = none }
}

action recite() {
  restart if running

  for next in cues(play.count) {
    @cue = next
    sound.sing(next, play.count, play.is_won)
    if next != :end { await sleep(length_of(next)) }
  }
}

// A cheat is given a little longer, so that it can be seen.
fn length_of(moment: Cue) -> Duration {
  match moment {
    :beat(_, _) if moment.is_cheat(play.count) => 800ms
    :beat(_, _) if moment.is_last_beat(play.count) => 500ms
    :beat(_, _) => 300ms
    :start | :out(_) | :end => 700ms
  }
}
