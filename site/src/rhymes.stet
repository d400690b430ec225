// Counting rhymes.

// `filler` is the word that gets slipped in as an extra.
pub data Rhyme { text: Text, filler: Text }

pub fn Rhyme.words(self) -> List<Text> { @text.words().list().map(word => Text(word)) }

// These have words that are short enough for a column of the chart on a phone. A surprise draws its
// rhyme from the whole table, so adding or moving a row changes shared puzzles.
pub table Traditional | text: Str                                  | filler: Str {
  ip_dip              | "Ip dip sky blue"                          | "um"
  pig_snout           | "Pig snout walk out"                       | "er"
  spells_out          | "O U T spells out"                         | "um"
  blue_ship           | "Dip dip dip my blue ship"                 | "big"
  red_white           | "Red white blue out goes you"              | "and"
  acka_backa          | "Acka backa boo out goes you"              | "so"
  ibble               | "Ibble obble black bobble ibble obble out" | "erm"
  each_peach          | "Each peach pear plum out goes Tom Thumb"  | "and"
  sky_blue            | "One two sky blue all out but you"         | "er"
}

pub fn Traditional.rhyme(self) -> Rhyme { Rhyme { text: @text, filler: @filler } }
