// Text that nobody can read, as the maker meets it.
import ./entries { Entries }
import ./samples { accented, renamed, street }

const zero_width: List<Text> = [
  "\u{200b}",
  "\u{200c}",
  "\u{200d}",
  "\u{200e}",
  "\u{2060}",
  "\u{feff}",
  "\u{ad}",
  "\u{fe0f}",
  "\u{3164}",
  "\u{e0041}",
]

const spaces: List<Text> = [" ", "\t", "\u{a0}", "\u{2003}", "\u{3000}"]

// Puts zero-width characters anywhere in a text, and spaces at the ends or beside a space.
fn disguised(plain: Str, additions: [(u8, u8)]) -> Text {
  var text = plain.chars.list().map(point => "{point}")
  for (place, pick) in additions {
    at = Int(place) % (text.size + 1)
    can_be_space = at == 0 or at == text.size or spaces.has(text[at])
    choices = if can_be_space { zero_width + spaces } else { zero_width }
    text.insert(at, choices[Int(pick) % choices.size])
  }

  text.join("")
}

test "nothing that's unseen tells two names apart, or makes them one" (
  first: [(u8, u8); 4],
  second: [(u8, u8); 4],
) {
  one = disguised("Jo É", first)
  for (other, is_same) in [("jO e\u{301}", true), ("JoÉ", false), ("Jo E", false)] {
    entries = renamed(renamed(street, "Noah", disguised(other, second)), "Mia", one)
    expect entries.tidied().problem_at(:name(1))
      == (if is_same { some("Another child has this name.") } else { none })
  }
}

test "nothing that's unseen makes a title, a name or a word" (additions: [(u8, u8); 3]) {
  blank = disguised("", additions)
  expect Entries { ..street, title: blank }.tidied().first_bad_field() == :title
  expect renamed(street, "Tom", blank).tidied().first_bad_field() == :name(5)
  expect Entries { ..street, rhyme: "Ip dip {blank}" }.tidied().first_bad_field() == :rhyme
}

test "a character has up to 32 code points, wherever it is" {
  for (size, is_good) in [(32, true), (33, false)] {
    text = "x{accented(size)}y"
    for entries in [
      Entries { ..street, title: text },
      renamed(street, "Tom", text),
      Entries { ..street, rhyme: "Ip {text} dip" },
    ] {
      expect (entries.tidied().first_bad_field() is none) == is_good
    }
  }
}
