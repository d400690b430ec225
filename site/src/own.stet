// Makes a level from what a player has entered, and entries from a level. It's a part of levels,
// since no other module can build a Level.
part of levels

// The entries should have been tidied. This fails with the first bad Field, or else with a Refusal.
pub fn Level.own(entries: Entries) -> Level {
  claim if succeeds { result.id == :own(entries) }

  // No puzzle that follows the rules is refused, and a refusal gives the true reason.
  claim (fails Field(_)) == not entries.follow_the_rules()
  claim if entries.follow_the_rules() {
    (fails Refusal.honest_count_wins) == rigs([], entries.setup(), entries.tricks)
      and (fails Refusal.too_hard) == every win: List<Cheat> {
        win.size > 4 or not rigs(win, entries.setup(), entries.tricks)
      }
  }

  if entries.first_bad_field() is some(field) { fail field }
  Level {
    id: :own(entries),
    title: entries.title,
    story: "A home-made playtime. It will take every cheat in the pocket.",
    names: entries.names,
    rhyme: entries.own_rhyme(),
    puzzle: with_best_pocket(entries.setup(), entries.tricks),
  }
}

// However it was reached, an own puzzle can't be won honestly, and can be won with its pocket. No
// fewer cheats of its tricks would do, whatever pocket they came from.
pub proof fn an_own_puzzle_is_fair(level: Level, entries: Entries, cheats: [Cheat]) {
  require level.id == :own(entries)

  spec setup = level.puzzle.setup
  claim not setup.is_won_by([]) and setup.is_won_by(level.puzzle.solution)
  claim if rigs(cheats, setup, entries.tricks) {
    cheats.size >= Int(setup.pocket.extra) + setup.pocket.skip + setup.pocket.reverse
  }
}

// What the maker starts with while this level is open.
pub fn Level.entries(self) -> Entries {
  if @id is :own(entries) { return entries }
  setup = @puzzle.setup
  Entries {
    title: @title,
    names: @names,
    smallest: setup.smallest,
    rhyme: @rhyme.text,
    wishes: setup.wishes.map(wish => Group.of(wish)),
    watched: setup.watched,
    tricks: setup.pocket.tricks(),
  }
}
