// What the tests share.
import codec
import sha256
import test_tabs { BrowserTab, css, role }
import ./entries { Entries, Group }
import ./game { Game }
import ./levels { Level }
import ./puzzle { Setup, Wish }
import ./surprises
import ./verse { Cheat, Trick }

// The names down the side of the chart: who goes out in each verse, and then the captain.
pub fn outs(tab: BrowserTab) -> Text { tab.texts(css(".outcome b")).join(" ") }

// Verses are numbered from 1, as on the page, and words from 0.
pub fn word(verse: Int, index: Int) -> Text { css("#verse-{verse}-word-{index}") }

pub fn advice(tab: BrowserTab) -> Text { tab.texts(css(".advice")).join(" ") }

pub fn caption(tab: BrowserTab) -> Text { tab.texts(css(".caption")).join(" ") }

// All that a level's address stands for, and that gives its saved cheats their meaning.
pub fn summary(level: Level) -> Text {
  setup = level.puzzle.setup
  wishes = setup.wishes.map(
    wish => wish.seats().map(seat => "{seat}").join(if wish is :friends(_) { "+" } else { "/" })
  )

  [
    "{level.key()}: {level.rhyme.text} ({setup.words})",
    "Dot {setup.smallest} of {setup.children}",
    wishes.join(" "),
    "pocket {setup.pocket.extra} {setup.pocket.skip} {setup.pocket.reverse}",
    "watched [{setup.watched.map(verse => "{verse}").join(" ")}]",
  ].join(", ")
}

pub fn fingerprint(levels: [Level]) -> Text {
  codec.hex(sha256.sha256(levels.map(summary).join("\n"))[..8])
}

// Half of the picks are playtimes, and half are surprises.
pub fn some_level(pick: u16) -> Level {
  number = Int(pick) / 2
  if pick % 2 == 0 { return levels.all[number % levels.all.size] }
  surprises.numbered(1 + number % surprises.how_many) else panic("no such surprise")
}

// A game in which the player has marked the first few cheats of a solution, and then some others.
pub fn some_game(pick: u16, good: u8, others: [(u8, u8, Trick)]) -> Game {
  level = some_level(pick)
  setup = level.puzzle.setup
  solution = level.puzzle.solution
  var game = Game.after_marking(level, solution[..Int(good) % (solution.size + 1)])
  for (verse, index, trick) in others {
    game.mark(Cheat { verse: Int(verse) % setup.children, word: Int(index) % setup.words, trick })
  }

  game
}

// Tries every allowed way to add cheats, from this verse on.
pub fn can_win(setup: Setup, cheats: List<Cheat>, verse: Int) -> Bool {
  if not setup.allows(cheats) { return false }
  if verse == setup.children - 1 { return setup.is_won_by(cheats) }
  for trick in Trick.all {
    for word in 0..setup.words {
      if can_win(setup, cheats + [Cheat { verse, word, trick }], verse + 1) { return true }
    }
  }

  can_win(setup, cheats, verse + 1)
}

// Each cheat that's allowed by itself.
pub fn single_cheats(setup: Setup) -> List<Cheat> {
  var all = List<Cheat>()
  for verse in 0..setup.children {
    for index in 0..setup.words {
      for trick in Trick.all { all.push(Cheat { verse, word: index, trick }) }
    }
  }

  all.filter(cheat => setup.allows([cheat]))
}

// The count as children would do it in a queue: whoever is counted goes to the back.
pub fn outs_by_queue(children: Int, words: Int, cheats: [Cheat]) -> List<Int> {
  var queue = List.filled_by(children, seat => seat), gone = List<Int>()
  while queue.size > 1 {
    cheat = cheats.first_where(cheat => cheat.verse == gone.size)
    var unseen = -1, counted = -1
    for index in 0..words {
      trick = if cheat?.word == index { cheat?.trick } else { none }
      if trick == :extra { queue.push(queue.remove(0)) }
      if trick == :skip { unseen = queue[0] }
      if queue[0] == unseen { queue.push(queue.remove(0)) }
      counted = queue.remove(0)
      if trick == :reverse { queue.reverse() }
      queue.push(counted)
    }

    queue.retain(seat => seat != counted)
    gone.push(counted)
  }

  gone
}

// The earliest cheat without which the queue would send the children out in the same order.
pub fn first_idle_by_queue(setup: Setup, cheats: List<Cheat>) -> Cheat? {
  gone = outs_by_queue(setup.children, setup.words, cheats)
  for verse in 0..setup.children {
    var others = copy cheats
    cheat = others.remove(cheats.find_where(cheat => cheat.verse == verse) else continue)
    if outs_by_queue(setup.children, setup.words, others) == gone { return cheat }
  }

  none
}

// Whether a wish comes true when the children go out in this order.
pub fn is_granted(wish: Wish, gone: [Int]) -> Bool {
  sides = wish.seats().filter_map(seat => gone.find(seat)).map(turn => turn % 2)
  sides.size == wish.seats().size
    and Set.of(sides).size == (if wish is :friends(_) { 1 } else { 2 })
}

pub const street = Entries {
  title: "Our street",
  names: ["Mia", "Noah", "Zoë", "Sam", "Priya", "Tom"],
  smallest: 3,
  rhyme: "Eeny meeny miny moe catch a tiger",
  wishes: [Group { bond: :friends, seats: [0, 2] }, Group { bond: :rivals, seats: [1, 5] }],
  watched: [],
  tricks: Trick.all,
}

// Text that means something in an address or in HTML.
pub const awkward = Entries {
  title: "\"A+B\" \\ 100%",
  names: ["Jo&Al", "<b>?#=", "小明", "50% Bo"],
  smallest: 2,
  rhyme: "Ça, c’est toi!",
  wishes: [],
  watched: [],
  tricks: Trick.all,
}

// As many children, words and wishes as there can be.
pub const crowd = Entries {
  title: "The whole class",
  names: [
    "Charlotte", "Alexandria", "Maximilian", "Isabel", "Isabella", "Mohammed", "Evangeline",
    "Christophe", "Wilhelmina",
  ],
  smallest: 4,
  rhyme: "Eeny meeny miny moe catch a tiger by the toe if he hollers let him go",
  wishes: [
    Group { bond: :friends, seats: [0, 1] },
    Group { bond: :friends, seats: [2, 3] },
    Group { bond: :rivals, seats: [5, 6] },
    Group { bond: :rivals, seats: [7, 8] },
  ],
  watched: [],
  tricks: Trick.all,
}

// One character of this many code points.
pub fn accented(code_points: Int) -> Text { "a" + "\u{301}".repeat(code_points - 1) }

pub fn link_to(entries: Entries) -> Text { "/?own#{entries.code()}" }

pub fn title(tab: BrowserTab) -> Text { tab.texts(css(".story h2")).join("") }

pub fn pocket(tab: BrowserTab) -> Text { tab.texts(css(".trick")).join(", ") }

pub fn mark(tab: BrowserTab, trick: Trick, verse: Int, index: Int) {
  tab.click(css("#trick-{trick.name}"))
  tab.click(word(verse, index))
}

// The button that asks Miss Finch to watch a verse, or to look away again.
pub fn ask(verse: Int) -> Text { role(:button, "Ask Miss Finch to watch verse {verse}") }

// The numbers of the verses that she's watching.
pub fn watched(tab: BrowserTab) -> List<Text> { tab.texts(css(".watched .number")) }

// The numbers of the verses that have a cheat.
pub fn rigged(tab: BrowserTab) -> List<Text> { tab.texts(css(".verse:has(.cheat) .number")) }

pub fn solved(tab: BrowserTab) -> List<Text> { tab.texts(css(".solved")) }

pub fn win_our_street(tab: BrowserTab) {
  mark(tab, :skip, 2, 0)
  mark(tab, :extra, 4, 0)
}

// The crowd, with every name, word and the title as long as it can be, in this character.
pub fn widest(character: Str) -> Entries {
  Entries {
    ..crowd,
    title: character.repeat(40),
    names: List.filled_by(9, seat => "{character.repeat(9)}{seat}"),
    rhyme: List.filled(16, character.repeat(10)).join(" "),
  }
}
