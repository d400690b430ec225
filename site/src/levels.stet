// What a level is, and the twelve playtimes, from easiest to hardest. Those are solved and checked
// when the page is built.
import ./cast { usual_names }
import ./entries { Entries, Field, Group }
import ./pocket { Refusal, has_best_pocket, rigs, with_best_pocket }
import ./puzzle { Pocket, Puzzle, Setup, Wish }
import ./rhymes { Rhyme, Traditional }
import ./solver
import ./verse { Cheat, Trick }

// What a level's address names, and what its progress is saved under.
pub type LevelId = playtime(Int) | surprise(Int) | own(Entries)

pub type Level {
  pub readonly id: LevelId,
  pub readonly title: Text,
  pub readonly story: Text,
  pub readonly names: List<Text>,
  pub readonly rhyme: Rhyme,
  pub readonly puzzle: Puzzle,
}
  // Each child has a name, and the rhyme that's shown is as long as the one that's counted.
  claim @names.size == @puzzle.setup.children
  claim @rhyme.words().size == @puzzle.setup.words
  // However an own puzzle was reached, it's just what was entered, with the best pocket.
  claim if @id is :own(entries) {
    entries.follow_the_rules()
      and @title == entries.title
      and @names == entries.names
      and @rhyme == entries.own_rhyme()
      and @puzzle.setup == Setup { ..entries.setup(), pocket: @puzzle.setup.pocket }
      and has_best_pocket(@puzzle.setup, entries.tricks)
  }

pub fn Level.new(
  take id: LevelId,
  take title: Text,
  take story: Text,
  take rhyme: Rhyme,
  take puzzle: Puzzle,
) -> Level {
  proved require id is not :own(_) and rhyme.words().size == puzzle.setup.words

  Level { id, title, story, names: usual_names(puzzle.setup), rhyme, puzzle }
}

// The entries should have been tidied. This fails with the first bad Field, or else with a Refusal.
pub fn Level.own(entries: Entries) -> Level {
  claim if succeeds { result.id == :own(entries) }

  // No puzzle that follows the rules is refused, and a refusal gives the true reason.
  claim (fails Field(_)) == not entries.follow_the_rules()
  claim if entries.follow_the_rules() {
    (fails Refusal.honest_count_wins) == rigs([], entries.setup(), entries.tricks)
      and (fails Refusal.too_hard) == every win: List<Cheat> {
        win.size > 4 or not rigs(win, entries.setup(), entries.tricks)
      }
  }

  if entries.first_bad_field() is some(field) { fail field }
  Level {
    id: :own(entries),
    title: entries.title,
    story: "A home-made playtime. It will take every cheat in the pocket.",
    names: entries.names,
    rhyme: entries.own_rhyme(),
    puzzle: with_best_pocket(entries.setup(), entries.tricks),
  }
}

// What the maker starts with while this level is open.
pub fn Level.entries(self) -> Entries {
  if @id is :own(entries) { return entries }
  setup = @puzzle.setup
  Entries {
    title: @title,
    names: @names,
    smallest: setup.smallest,
    rhyme: @rhyme.text,
    wishes: setup.wishes.map(wish => Group.of(wish)),
    watched: setup.watched,
    tricks: Trick.all.filter(trick => setup.pocket.holds(trick) > 0),
  }
}

pub fn LevelId.key(self) -> Text {
  match self {
    :playtime(number) => "playtime-{number}"
    :surprise(number) => "surprise-{number}"
    :own(entries) => "own-{entries.code()}"
  }
}

pub fn Level.key(self) -> Text { @id.key() }

// No level is saved over another, or taken for the one that's open. Own puzzles have different keys
// because each one's code reads back as its entries.
pub proof fn each_level_has_its_own_key(one: Level, other: Level) {
  claim if one.key() returns key and other.key() returns other_key {
    (if one.id is :own(entries) { Entries.from_code(entries.code()) == entries })
      and (key == other_key) == (one.id == other.id)
  }
}

// However it was reached, an own puzzle can't be won honestly, and can be won with its pocket. No
// fewer cheats of its tricks would do, whatever pocket they came from.
pub proof fn an_own_puzzle_is_fair(level: Level, entries: Entries, cheats: [Cheat]) {
  require level.id == :own(entries)

  spec setup = level.puzzle.setup
  claim not setup.is_won_by([]) and setup.is_won_by(level.puzzle.solution)
  claim if rigs(cheats, setup, entries.tricks) {
    cheats.size >= Int(setup.pocket.extra) + setup.pocket.skip + setup.pocket.reverse
  }
}

data Draft {
  title: Text,
  story: Text,
  rhyme: Traditional,
  children: Int,
  smallest: Int,
  wishes: List<Wish>,
  pocket: Pocket,
  watched: List<Int> = [],
}

fn finished(number: Int, draft: Draft) -> Level {
  Draft { title, story, children, smallest, wishes, pocket, watched, .. } = draft
  rhyme = draft.rhyme.rhyme()
  setup = Setup { children, words: rhyme.words().size, smallest, wishes, pocket, watched }
  puzzle = solver.puzzle_from(setup) else panic("a level can't be won, or can be won honestly")
  Level(:playtime(number), title, story, rhyme, puzzle)
}

pub const all: List<Level> =
  List.filled_by(drafts.size, index => finished(index + 1, drafts[index]))

pub fn numbered(number: Int) -> Level? {
  claim if result is some(level) { level.id == :playtime(number) }
  claim (result is none) == every level in all { level.id != :playtime(number) }

  all.first_where(level => level.id == :playtime(number))
}

const drafts: List<Draft> = [
  Draft {
    title: "One little um",
    story: "Dot is the smallest, so Dot does the counting, and she has firm ideas about the teams. "
      + "The chart shows how an honest count would go. One extra word in the right verse would "
      + "put it right.",
    rhyme: :ip_dip,
    children: 6,
    smallest: 5,
    wishes: [:friends([2, 4])],
    pocket: Pocket { extra: 1 },
  },
  Draft {
    title: "Didn’t see you there",
    story: "Dot is very short, and can’t be expected to notice everybody. A child she skips "
      + "stays skipped for the rest of that verse.",
    rhyme: :each_peach,
    children: 6,
    smallest: 5,
    wishes: [:friends([3, 4])],
    pocket: Pocket { skip: 1 },
  },
  Draft {
    title: "The other way round",
    story: "Nobody ever said which way a count has to go. Once Dot turns round, she stays turned "
      + "round.",
    rhyme: :red_white,
    children: 6,
    smallest: 4,
    wishes: [:friends([1, 2]), :friends([0, 3])],
    pocket: Pocket { reverse: 1 },
  },
  Draft {
    title: "Not speaking",
    story: "There has been a quarrel over a biscuit, and two children must be kept apart. It "
      + "will take two extra words.",
    rhyme: :blue_ship,
    children: 7,
    smallest: 4,
    wishes: [:friends([2, 6]), :rivals(0, 5)],
    pocket: Pocket { extra: 2 },
  },
  Draft {
    title: "A pocketful",
    story: "Two different cheats today. Never both in one verse, or somebody would notice.",
    rhyme: :spells_out,
    children: 6,
    smallest: 3,
    wishes: [:friends([0, 4]), :friends([1, 5])],
    pocket: Pocket { extra: 1, skip: 1 },
  },
  Draft {
    title: "Miss Finch looks up",
    story: "Miss Finch is on playground duty. In a verse that she’s watching, Dot counts like an "
      + "angel.",
    rhyme: :ibble,
    children: 7,
    smallest: 2,
    wishes: [:friends([0, 6]), :friends([1, 4])],
    pocket: Pocket { extra: 1, reverse: 1 },
    watched: [5],
  },
  Draft {
    title: "Firm ideas",
    story: "Dot has thought about the teams all through spelling, and has a place for every "
      + "single child.",
    rhyme: :sky_blue,
    children: 7,
    smallest: 2,
    wishes: [:friends([3, 5]), :friends([0, 1]), :rivals(4, 6)],
    pocket: Pocket { skip: 1, reverse: 1 },
    watched: [1],
  },
  Draft {
    title: "There and back again",
    story: "A short rhyme, three pairs of best friends and a rather dizzy finger.",
    rhyme: :pig_snout,
    children: 8,
    smallest: 1,
    wishes: [:friends([3, 7]), :friends([2, 4]), :friends([0, 5])],
    pocket: Pocket { reverse: 2 },
    watched: [6],
  },
  Draft {
    title: "Three’s company",
    story: "Three of them have started a club, and a club can’t be split up.",
    rhyme: :ibble,
    children: 8,
    smallest: 7,
    wishes: [:friends([0, 4, 6]), :friends([1, 5]), :rivals(2, 3)],
    pocket: Pocket { extra: 1, skip: 2 },
    watched: [3],
  },
  Draft {
    title: "Before the bell",
    story: "Miss Finch always comes over near the end, so the mischief has to be done early.",
    rhyme: :each_peach,
    children: 8,
    smallest: 7,
    wishes: [:friends([1, 3]), :friends([0, 6]), :rivals(2, 5)],
    pocket: Pocket { extra: 1, skip: 1, reverse: 1 },
    watched: [5, 6],
  },
  Draft {
    title: "Two secret clubs",
    story: "Now there are two clubs, and the whole class has come out to play.",
    rhyme: :acka_backa,
    children: 9,
    smallest: 1,
    wishes: [:friends([2, 5, 8]), :friends([0, 4, 7]), :rivals(3, 6)],
    pocket: Pocket { extra: 1, skip: 1, reverse: 1 },
    watched: [0, 4],
  },
  Draft {
    title: "The last day of term",
    story: "Nine children, four cheats and one last chance to be captain before the holidays.",
    rhyme: :sky_blue,
    children: 9,
    smallest: 4,
    wishes: [:friends([3, 5, 6]), :friends([0, 1, 2]), :rivals(7, 8)],
    pocket: Pocket { extra: 2, skip: 1, reverse: 1 },
    watched: [2, 7],
  },
]
