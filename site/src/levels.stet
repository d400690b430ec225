// A puzzle with its names, rhyme and story. It's a playtime, a surprise or an own puzzle.
import ./cast { usual_names }
import ./entries { Entries, Field, Group }
import ./pocket { Refusal, has_best_pocket, rigs, with_best_pocket }
import ./puzzle { Puzzle, Setup }
import ./rhymes { Rhyme }
import ./verse { Cheat }

part own

// What a level's address names, and what its progress is saved under.
pub type LevelId = playtime(Int) | surprise(Int) | own(Entries)

pub type Level {
  pub readonly id: LevelId,
  pub readonly title: Text,
  pub readonly story: Text,
  pub readonly names: List<Text>,
  pub readonly rhyme: Rhyme,
  pub readonly puzzle: Puzzle,
}
  // Each child has a name, and the rhyme that's shown is as long as the one that's counted.
  claim @names.size == @puzzle.setup.children
  claim @rhyme.words().size == @puzzle.setup.words
  // However an own puzzle was reached, it's just what was entered, with the best pocket.
  claim if @id is :own(entries) {
    entries.follow_the_rules()
      and @title == entries.title
      and @names == entries.names
      and @rhyme == entries.own_rhyme()
      and @puzzle.setup == Setup { ..entries.setup(), pocket: @puzzle.setup.pocket }
      and has_best_pocket(@puzzle.setup, entries.tricks)
  }

pub fn Level.new(
  take id: LevelId,
  take title: Text,
  take story: Text,
  take rhyme: Rhyme,
  take puzzle: Puzzle,
) -> Level {
  proved require id is not :own(_) and rhyme.words().size == puzzle.setup.words

  Level { id, title, story, names: usual_names(puzzle.setup), rhyme, puzzle }
}
