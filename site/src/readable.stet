// The rule for the text in an own puzzle, which is the same for its title, names and words.
import unicode

// A character with thousands of accents takes a browser many seconds to draw.
const most_code_points = 32

// What can be wrong with a text, gravest first.
pub type Flaw = huge_character | invisible | line_break | wrong_length

// A character is what a reader sees as one. Only an edited address can hold a line break.
pub fn gravest_flaw(text: Str, most_characters: Int) -> Flaw? {
  claim (result is none) == is_readable_in(most_characters, text)

  if has_huge_character(text) { return :huge_character }
  if not can_be_seen(text) { return :invisible }
  if text.has('\n') or text.has('\r') { return :line_break }
  if not (1 <= unicode.grapheme_count(text) <= most_characters) { return :wrong_length }
  none
}

fn has_huge_character(text: Str) -> Bool {
  unicode.graphemes(text).list().any(character => character.char_count() > most_code_points)
}

fn can_be_seen(text: Str) -> Bool {
  text.chars.list().any(point => not point.is_space() and not is_zero_width(point))
}

fn is_zero_width(point: Char) -> Bool { unicode.is_default_ignorable(point) }

// Two names give the same answer if they differ only in capitals, runs of spaces and zero-width
// characters.
pub fn comparable(name: Str) -> Text {
  var seen = ""
  for point in name.chars {
    if not is_zero_width(point) { seen.push_char(point) }
  }

  unicode.name_key(unicode.words(seen).join(" "))
}

// The rule as README.md gives it, apart from the code that finds a flaw.
pub spec fn is_readable_in(characters: Int, text: Str) -> Bool {
  1 <= unicode.grapheme_count(text) <= characters
    and not (text.has('\n') or text.has('\r'))
    and (every character in unicode.graphemes(text).list() { character.char_count() <= 32 })
    and any point in text.chars.list() {
      not (point.is_space() or unicode.is_default_ignorable(point))
    }
}
