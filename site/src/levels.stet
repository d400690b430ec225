// A puzzle with its names, rhyme and story. It's a playtime, a surprise or an own puzzle.
import ./cast { usual_names }
import ./entries { Entries, Field, Group }
import ./pocket { Refusal, has_best_pocket, rigs, with_best_pocket }
import ./puzzle { Puzzle, Setup }
import ./rhymes { Rhyme }
import ./verse { Cheat, Trick }

// What a level's address names, and what its progress is saved under.
pub type LevelId = playtime(Int) | surprise(Int) | own(Entries)

pub type Level {
  pub readonly id: LevelId,
  pub readonly title: Text,
  pub readonly story: Text,
  pub readonly names: List<Text>,
  pub readonly rhyme: Rhyme,
  pub readonly puzzle: Puzzle,
}
  // Each child has a name, and the rhyme that's shown is as long as the one that's counted.
  claim @names.size == @puzzle.setup.children
  claim @rhyme.words().size == @puzzle.setup.words
  // However an own puzzle was reached, it's just what was entered, with the best pocket.
  claim if @id is :own(entries) {
    entries.follow_the_rules()
      and @title == entries.title
      and @names == entries.names
      and @rhyme == entries.own_rhyme()
      and @puzzle.setup == Setup { ..entries.setup(), pocket: @puzzle.setup.pocket }
      and has_best_pocket(@puzzle.setup, entries.tricks)
  }

pub fn Level.new(
  take id: LevelId,
  take title: Text,
  take story: Text,
  take rhyme: Rhyme,
  take puzzle: Puzzle,
) -> Level {
  proved require id is not :own(_) and rhyme.words().size == puzzle.setup.words

  Level { id, title, story, names: usual_names(puzzle.setup), rhyme, puzzle }
}

// The entries should have been tidied. This fails with the first bad Field, or else with a Refusal.
pub fn Level.own(entries: Entries) -> Level {
  claim if succeeds { result.id == :own(entries) }

  // No puzzle that follows the rules is refused, and a refusal gives the true reason.
  claim (fails Field(_)) == not entries.follow_the_rules()
  claim if entries.follow_the_rules() {
    (fails Refusal.honest_count_wins) == rigs([], entries.setup(), entries.tricks)
      and (fails Refusal.too_hard) == every win: List<Cheat> {
        win.size > 4 or not rigs(win, entries.setup(), entries.tricks)
      }
  }

  if entries.first_bad_field() is some(field) { fail field }
  Level {
    id: :own(entries),
    title: entries.title,
    story: "A home-made playtime. It will take every cheat in the pocket.",
    names: entries.names,
    rhyme: entries.own_rhyme(),
    puzzle: with_best_pocket(entries.setup(), entries.tricks),
  }
}

// What the maker starts with while this level is open.
pub fn Level.entries(self) -> Entries {
  if @id is :own(entries) { return entries }
  setup = @puzzle.setup
  Entries {
    title: @title,
    names: @names,
    smallest: setup.smallest,
    rhyme: @rhyme.text,
    wishes: setup.wishes.map(wish => Group.of(wish)),
    watched: setup.watched,
    tricks: Trick.all.filter(trick => setup.pocket.holds(trick) > 0),
  }
}

// However it was reached, an own puzzle can't be won honestly, and can be won with its pocket. No
// fewer cheats of its tricks would do, whatever pocket they came from.
pub proof fn an_own_puzzle_is_fair(level: Level, entries: Entries, cheats: [Cheat]) {
  require level.id == :own(entries)

  spec setup = level.puzzle.setup
  claim not setup.is_won_by([]) and setup.is_won_by(level.puzzle.solution)
  claim if rigs(cheats, setup, entries.tricks) {
    cheats.size >= Int(setup.pocket.extra) + setup.pocket.skip + setup.pocket.reverse
  }
}
