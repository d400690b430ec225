// What the page calls things.
import ./count { Count, side_after }
import ./game { Game }
import ./hints { Hint }
import ./levels { Level }
import ./pocket { Refusal }
import ./puzzle { Wish }
import ./rhymes { Rhyme }
import ./scene { Cue }
import ./verse { Cheat, Trick }

pub table trick_title(trick: Trick) -> Str {
  :extra   => "Extra word"
  :skip    => "Skip a child"
  :reverse => "Turn round"
}

pub fn trick_effect(level: Level, trick: Trick) -> Text {
  name = counter(level)
  match trick {
    :extra => "{name} slips in one more word before the one you pick."
    :skip => "{name} skips the child at the word you pick, for the rest of that verse."
    :reverse => "After the word you pick, {name} counts the other way from then on."
  }
}

pub table refusal_text(refusal: Refusal) -> Str {
  :honest_count_wins => "An honest count already does that."
  :too_hard          => "No four cheats can do that."
}

table trick_noun(trick: Trick) -> Str {
  :extra   => "extra word"
  :skip    => "skip"
  :reverse => "turn"
}

// In a sentence, text that reads from right to left would otherwise change places with what's
// beside it. The two marks are invisible, and keep it to itself.
pub fn isolated(text: Str) -> Text {
  for character in text.chars {
    if turns_text_round(character) { return "\u{2068}{text}\u{2069}" }
  }

  text
}

// These are the blocks of the scripts that read from right to left, and the marks that set a
// direction.
fn turns_text_round(character: Char) -> Bool {
  character is '\u{590}'..='\u{8ff}' | '\u{fb1d}'..='\u{fdff}' | '\u{fe70}'..='\u{fefc}'
    | '\u{10800}'..='\u{10fff}' | '\u{1e800}'..='\u{1efff}' | '\u{200f}' | '\u{202a}'..='\u{202e}'
    | '\u{2066}'..='\u{2068}'
}

fn name_in_sentence(level: Level, seat: Int) -> Text { isolated(level.names[seat]) }

// The name of the smallest child, who does the counting.
pub fn counter(level: Level) -> Text { name_in_sentence(level, level.puzzle.setup.smallest) }

// As in "Ada, Ben and Cleo".
pub fn names(level: Level, seats: [Int]) -> Text {
  all = seats.map(seat => name_in_sentence(level, seat))
  if all.size < 2 {
    all.join("")
  } else {
    "{all[..all.size - 1].join(", ")} and {all[all.size - 1]}"
  }
}

pub fn wish_text(level: Level, wish: Wish) -> Text {
  "{names(level, wish.seats())} {wish_word(wish)}"
}

pub fn wish_word(wish: Wish) -> Str {
  if wish is :friends(_) { "together" } else { "apart" }
}

// Where a count leaves some children, as in "Ada: Suns · Ben: captain".
pub fn fates(level: Level, count: Count, seats: [Int]) -> Text {
  seats
    .map(seat => "{name_in_sentence(level, seat)}: {count.side_of(seat)?.title else "captain"}")
    .join(" · ")
}

// The word that's being said at this moment, if there is one.
pub fn spoken(rhyme: Rhyme, count: Count, cue: Cue) -> Text? {
  :beat(verse, beat) = cue else return none
  if count.verses[verse].word_on(beat) is some(word) {
    rhyme.words()[word]
  } else {
    Text(rhyme.filler)
  }
}

pub fn caption(level: Level, count: Count, cue: Cue) -> Text {
  match cue {
    :start => "Whoever gets the last word of the rhyme goes out."
    :beat(verse, index) => {
      beat = count.verses[verse].beats[index]
      hop = if beat.skipped is some(seat) {
        "skips {name_in_sentence(level, seat)} and "
      } else {
        ""
      }

      word = isolated(spoken(level.rhyme, count, cue) else never)
      "Verse {verse + 1}: “{word}” {hop}lands on {name_in_sentence(level, beat.child)}."
    }
    :out(verse) =>
      "{name_in_sentence(level, count.verses[verse].out())} goes to the {side_after(verse).title}."
    :end => "{name_in_sentence(level, count.captain)} is the last one standing, and is captain."
  }
}

pub fn idle_text(cheat: Cheat) -> Text {
  "The {trick_noun(cheat.trick)} in verse {cheat.verse + 1} changes nobody’s fate."
}

// Why Miss Finch won't watch a verse.
pub fn unwinnable_text(game: Game, verse: Int) -> Text {
  too = if game.setup().watched.is_empty() { "" } else { " too" }
  "If Miss Finch watched verse {verse + 1}{too}, this puzzle couldn’t be won."
}

pub fn hint_text(hint: Hint, is_exact: Bool, rhyme: Rhyme) -> Text {
  Cheat { verse, word, trick } = hint.cheat()
  if hint is :take_back(_) {
    return "Take back the {trick_noun(trick)} in verse {verse + 1}."
  }

  suggestion =
    "Try {if trick == :extra { "an" } else { "a" }} {trick_noun(trick)} in verse {verse + 1}"
  if is_exact {
    "{suggestion}, on the ringed “{isolated(rhyme.words()[word])}”."
  } else {
    "{suggestion}. Ask again for the very word."
  }
}
