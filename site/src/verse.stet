// One verse: the rhyme is said once, and the child that it lands on goes out.
import json { Json }
import ./circle { Circle, Direction }

// - extra: one more word is slipped in before the chosen word.
// - skip: the child whom the chosen word was about to land on is passed over, from then until the
//   verse ends.
// - reverse: the finger turns round after the chosen word, and stays turned in later verses.
pub type Trick = extra | skip | reverse
pub Trick is Json

// Verses and words are numbered from 0.
pub data Cheat { verse: Int, word: Int, trick: Trick }
pub Cheat is Json

pub type WordCount = Int where 1 <= it <= 100

// The seat that was last pointed at, and the way that the count goes on from there.
pub data Finger { seat: Int, direction: Direction }

// A spoken beat. The finger came to `child` in `direction`, and hopped over `skipped` on its way.
pub data Beat { child: Int, direction: Direction, skipped: Int? = none }

pub data Verse { circle: Circle, start: Finger, cheat: Cheat?, beats: List<Beat>, end: Finger }

pub fn Verse.out(self) -> Int { @end.seat }

// The word at which this trick is played, if it's the one that the cheat uses.
pub fn word_of(cheat: Cheat?, trick: Trick) -> Int? {
  played = try cheat
  if played.trick == trick { played.word } else { none }
}

// The word of the rhyme that's said on a beat, which is none for an extra word.
pub fn Verse.word_on(self, beat: Int) -> Int? {
  extra = word_of(@cheat, :extra) else return beat
  if beat < extra { beat } else if beat > extra { beat - 1 } else { none }
}

pub fn say_verse(circle: Circle, start: Finger, words: WordCount, cheat: Cheat?) -> Verse {
  require circle.seats.size >= 2
  claim result.circle == circle and result.start == start and result.cheat == cheat
  claim result.is_by_the_rules(words)
  claim circle.seats.has(result.out()) and result.beats.last()?.child == result.out()

  length = if word_of(cheat, :extra) is none { words } else { words + 1 }
  var beats = List<Beat>(), finger = start
  var unseen: Int? = none
  for index in 0..length {
    invariant beats.size == index and finger == finger_before(index, beats, start, cheat)
    invariant unseen == unseen_before(index, beats, cheat)

    // Every beat so far keeps the rules, and adding another can't spoil that.
    invariant every done in 0..index { is_fair_beat(done, beats, circle, start, cheat) }

    direction = finger.direction
    next = circle.next(finger.seat, direction)
    if word_of(cheat, :skip) == index { unseen = next }
    beat = if unseen == next {
      Beat { child: circle.next(next, direction), direction, skipped: next }
    } else {
      Beat { child: next, direction }
    }

    turns = word_of(cheat, :reverse) == index
    finger = Finger {
      seat: beat.child,
      direction: if turns { direction.reversed() } else { direction },
    }

    beats.push(beat)
  }

  Verse { circle, start, cheat, beats, end: finger }
}

// The rest of this file says what a verse has to look like, whichever way it's worked out.

// There's a beat for each word and for an extra one, and the child on the last beat goes out.
pub spec fn Verse.is_by_the_rules(self, words: Int) -> Bool {
  has_extra = @cheat is some(cheat) and cheat.trick == :extra
  @beats.size == words + (if has_extra { 1 } else { 0 })
    and @end == finger_before(@beats.size, @beats, @start, @cheat)
    and every index in 0..@beats.size { is_fair_beat(index, @beats, @circle, @start, @cheat) }
}

// The finger is on the child of the beat before, and has turned only if it's past a reverse.
spec fn finger_before(index: Int, beats: [Beat], start: Finger, cheat: Cheat?) -> Finger {
  has_turned = cheat is some(played) and played.trick == :reverse and 0 <= played.word < index
  Finger {
    seat: if 0 < index <= beats.size { beats[index - 1].child } else { start.seat },
    direction: if has_turned { start.direction.reversed() } else { start.direction },
  }
}

// A beat goes to the very next child, unless that's the child whom a skip has been played on.
spec fn is_fair_beat(
  index: Int,
  beats: [Beat],
  circle: Circle,
  start: Finger,
  cheat: Cheat?,
) -> Bool {
  beat = beats.get(index) else return false
  from = finger_before(index, beats, start, cheat)
  unseen = unseen_before(index + 1, beats, cheat)

  beat.direction == from.direction
    and unseen != beat.child
    and is_skipping_before(index + 1, cheat) == (unseen is not none)
    and match beat.skipped {
      none => circle.is_next(from.seat, beat.child, beat.direction)
      some(skipped) => unseen == skipped
        and circle.is_next(from.seat, skipped, beat.direction)
        and circle.is_next(skipped, beat.child, beat.direction)
    }
}

spec fn is_skipping_before(index: Int, cheat: Cheat?) -> Bool {
  cheat is some(played) and played.trick == :skip and 0 <= played.word < index
}

// The child who was passed over when a skip was played, if that was before this beat.
spec fn unseen_before(index: Int, beats: [Beat], cheat: Cheat?) -> Int? {
  played = try cheat
  if is_skipping_before(index, cheat) { (try beats.get(played.word)).skipped } else { none }
}
