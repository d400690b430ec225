// How the playground stands at one moment of a count.
import ./count { Count, Side, side_after }
import ./verse { Beat }

// `out` is the moment after a verse, when its child walks to their side.
pub type Cue = start | beat(verse: Int, beat: Int) | out(verse: Int) | end

// `rank` is how many children got to that side earlier.
pub type Place = circle | side(side: Side, rank: Int) | middle

// Every moment of a count, in order.
pub fn cues(count: Count) -> List<Cue> {
  var all: List<Cue> = [:start]
  for index, verse in count.verses {
    for beat in 0..verse.beats.size { all.push(:beat(index, beat)) }
    all.push(:out(index))
  }

  all + [:end]
}

pub fn Cue.verse(self) -> Int? {
  match self {
    :beat(verse, _) | :out(verse) => verse
    :start | :end => none
  }
}

pub fn Cue.beat_of(self, count: Count) -> Beat? {
  :beat(verse, beat) = self else return none
  count.verses[verse].beats[beat]
}

pub fn Cue.is_last_beat(self, count: Count) -> Bool {
  self is :beat(verse, beat) and beat == count.verses[verse].beats.size - 1
}

pub fn Cue.is_cheat(self, count: Count) -> Bool {
  :beat(index, beat) = self else return false
  verse = count.verses[index]
  verse.cheat?.word == beat or verse.beats[beat].skipped is not none
}

pub fn Cue.place_of(self, count: Count, seat: Int) -> Place {
  verse = count.verse_of(seat) else return if self == :end { :middle } else { :circle }
  has_gone = match self {
    :start => false
    :beat(now, _) => verse < now
    :out(now) => verse <= now
    :end => true
  }

  if has_gone { :side(side_after(verse), verse / 2) } else { :circle }
}

// The seat that the finger is on, plus a whole circle for each lap that it has made, so that a
// pointer which is drawn from this always turns the way that the count goes.
pub fn Cue.wound_seat(self, count: Count) -> Int {
  children = count.verses.size + 1
  var wound = -1
  for cue in cues(count) {
    if cue.beat_of(count) is some(beat) {
      wound += match beat.direction {
        :clockwise => (beat.child - wound - 1).floor_mod(children) + 1
        :anticlockwise => -((wound - beat.child - 1).floor_mod(children) + 1)
      }
    }

    if cue == self { break }
  }

  wound
}
