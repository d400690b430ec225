// What the page calls things.
import ./cast { child_at }
import ./count { Count, side_after }
import ./hints { Hint }
import ./puzzle { Setup, Wish }
import ./rhymes { Rhyme }
import ./scene { Cue }
import ./verse { Cheat, Trick }

pub table trick_title(trick: Trick) -> Str {
  :extra   => "Extra word"
  :skip    => "Skip a child"
  :reverse => "Turn round"
}

pub table trick_effect(trick: Trick) -> Str {
  :extra   => "Dot slips in one more word before the one you pick."
  :skip    => "Dot skips the child at the word you pick, for the rest of that verse."
  :reverse => "After the word you pick, Dot counts the other way from then on."
}

table trick_noun(trick: Trick) -> Str {
  :extra   => "extra word"
  :skip    => "skip"
  :reverse => "turn"
}

pub fn name_at(setup: Setup, seat: Int) -> Str { child_at(setup, seat).title }

// As in "Ada, Ben and Cleo".
pub fn names(setup: Setup, seats: [Int]) -> Text {
  all = seats.map(seat => Text(name_at(setup, seat)))
  if all.size < 2 {
    all.join("")
  } else {
    "{all[..all.size - 1].join(", ")} and {all[all.size - 1]}"
  }
}

pub fn wish_text(setup: Setup, wish: Wish) -> Text {
  "{names(setup, wish.seats())} {if wish is :friends(_) { "together" } else { "apart" }}"
}

// Where a count leaves some children, as in "Ada: Suns · Ben: captain".
pub fn fates(setup: Setup, count: Count, seats: [Int]) -> Text {
  seats
    .map(seat => "{name_at(setup, seat)}: {count.side_of(seat)?.title else "captain"}")
    .join(" · ")
}

// The word that Dot is saying, if she's saying one.
pub fn spoken(rhyme: Rhyme, count: Count, cue: Cue) -> Text? {
  :beat(verse, beat) = cue else return none
  if count.verses[verse].word_on(beat) is some(word) {
    rhyme.words()[word]
  } else {
    Text(rhyme.filler)
  }
}

pub fn caption(setup: Setup, rhyme: Rhyme, count: Count, cue: Cue) -> Text {
  match cue {
    :start => "Whoever gets the last word of the rhyme goes out."
    :beat(verse, index) => {
      beat = count.verses[verse].beats[index]
      hop = if beat.skipped is some(seat) { "skips {name_at(setup, seat)} and " } else { "" }
      word = spoken(rhyme, count, cue) else never
      "Verse {verse + 1}: “{word}” {hop}lands on {name_at(setup, beat.child)}."
    }
    :out(verse) =>
      "{name_at(setup, count.verses[verse].out())} goes to the {side_after(verse).title}."
    :end => "{name_at(setup, count.captain)} is the last one standing, and is captain."
  }
}

pub fn idle_text(cheat: Cheat) -> Text {
  "The {trick_noun(cheat.trick)} in verse {cheat.verse + 1} changes nobody’s fate."
}

pub fn hint_text(hint: Hint, is_exact: Bool, rhyme: Rhyme) -> Text {
  Cheat { verse, word, trick } = hint.cheat()
  if hint is :take_back(_) {
    return "Take back the {trick_noun(trick)} in verse {verse + 1}."
  }

  suggestion =
    "Try {if trick == :extra { "an" } else { "a" }} {trick_noun(trick)} in verse {verse + 1}"
  if is_exact {
    "{suggestion}, on the ringed “{rhyme.words()[word]}”."
  } else {
    "{suggestion}. Ask again for the very word."
  }
}
