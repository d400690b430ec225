// Puzzles and games for the tests to use.
import codec
import sha256
import ./entries { Entries, Group }
import ./game { Game }
import ./levels { Level }
import ./playtimes
import ./progress { key_of }
import ./surprises
import ./verse { Cheat, Trick }

pub const street = Entries {
  title: "Our street",
  names: ["Mia", "Noah", "Zoë", "Sam", "Priya", "Tom"],
  smallest: 3,
  rhyme: "Eeny meeny miny moe catch a tiger",
  wishes: [Group { bond: :friends, seats: [0, 2] }, Group { bond: :rivals, seats: [1, 5] }],
  watched: [],
  tricks: Trick.all,
}

// Text that means something in an address or in HTML.
pub const awkward = Entries {
  title: "\"A+B\" \\ 100%",
  names: ["Jo&Al", "<b>?#=", "小明", "50% Bo"],
  smallest: 2,
  rhyme: "Ça, c’est toi!",
  wishes: [],
  watched: [],
  tricks: Trick.all,
}

// As many children, words and wishes as there can be.
pub const crowd = Entries {
  title: "The whole class",
  names: [
    "Charlotte", "Alexandria", "Maximilian", "Isabel", "Isabella", "Mohammed", "Evangeline",
    "Christophe", "Wilhelmina",
  ],
  smallest: 4,
  rhyme: "Eeny meeny miny moe catch a tiger by the toe if he hollers let him go",
  wishes: [
    Group { bond: :friends, seats: [0, 1] },
    Group { bond: :friends, seats: [2, 3] },
    Group { bond: :rivals, seats: [5, 6] },
    Group { bond: :rivals, seats: [7, 8] },
  ],
  watched: [],
  tricks: Trick.all,
}

// The crowd, with every name, word and the title as long as it can be, in this character.
pub fn widest(character: Str) -> Entries {
  Entries {
    ..crowd,
    title: character.repeat(40),
    names: List.filled_by(9, seat => "{character.repeat(9)}{seat}"),
    rhyme: List.filled(16, character.repeat(10)).join(" "),
  }
}

// One character of this many code points.
pub fn accented(code_points: Int) -> Text { "a" + "\u{301}".repeat(code_points - 1) }

// The widest text, with so few children that a verse goes round many times, and a skip to lengthen
// it.
pub fn tallest(character: Str) -> Entries {
  most = widest(character)
  Entries { ..most, names: most.names[..4], smallest: 3, wishes: [], tricks: [:skip] }
}

pub fn renamed(entries: Entries, from: Str, to: Str) -> Entries {
  var changed = copy entries
  changed.names[entries.names.find(from) else panic("no such child")] = to
  changed
}

// Two of the names differ only in a run of spaces, which an older page allowed.
pub const twins = renamed(renamed(street, "Mia", "Jo Al"), "Noah", "Jo  Al")

// Half of the picks are playtimes, and half are surprises.
pub fn some_level(pick: u16) -> Level {
  number = Int(pick) / 2
  if pick % 2 == 0 { return playtimes.all[number % playtimes.all.size] }
  surprises.numbered(1 + number % surprises.how_many) else panic("no such surprise")
}

// A game in which the player has marked the first few cheats of a solution, and then some others.
pub fn some_game(pick: u16, good: u8, others: [(u8, u8, Trick)]) -> Game {
  level = some_level(pick)
  setup = level.puzzle.setup
  solution = level.puzzle.solution
  var game = Game.after_marking(level, solution[..Int(good) % (solution.size + 1)])
  for (verse, index, trick) in others {
    game.mark(Cheat { verse: Int(verse) % setup.children, word: Int(index) % setup.words, trick })
  }

  game
}

// All that a level's address stands for, and that gives its saved cheats their meaning.
pub fn summary(level: Level) -> Text {
  setup = level.puzzle.setup
  wishes = setup.wishes.map(
    wish => wish.seats().map(seat => "{seat}").join(if wish is :friends(_) { "+" } else { "/" })
  )

  [
    "{key_of(level.id)}: {level.rhyme.text} ({setup.words})",
    "Dot {setup.smallest} of {setup.children}",
    wishes.join(" "),
    "pocket {setup.pocket.extra} {setup.pocket.skip} {setup.pocket.reverse}",
    "watched [{setup.watched.map(verse => "{verse}").join(" ")}]",
  ].join(", ")
}

pub fn fingerprint(levels: [Level]) -> Text {
  codec.hex(sha256.sha256(levels.map(summary).join("\n"))[..8])
}
