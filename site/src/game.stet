// A puzzle that's being played, with the cheats that have been marked so far.
import ./count { Count }
import ./puzzle { Setup, times_played }
import ./verse { Cheat, Trick }

// The cheats are in the order that they were marked.
pub type Game { pub readonly setup: Setup, pub readonly cheats: List<Cheat> }
  claim @setup.allows(@cheats)

pub fn Game.new(take setup: Setup) -> Game {
  claim result.setup == setup and result.cheats.is_empty()

  Game { setup, cheats: [] }
}

pub fn Game.count(self) -> Count { @setup.count(@cheats) }

pub fn Game.is_won(self) -> Bool {
  claim result == @setup.is_won_by(@cheats)

  @setup.is_goal_met(@count())
}

pub fn Game.left(self, trick: Trick) -> Int {
  claim result >= 0

  @setup.pocket.holds(trick) - times_played(@cheats, trick)
}

pub fn Game.take_back(edit self, verse: Int) {
  claim @setup == old @setup
  claim @cheats == (old @cheats).filter(cheat => cheat.verse != verse)

  @cheats = @cheats.filter(cheat => cheat.verse != verse)
}

// Marks a cheat, in place of any that its verse had. If the pocket has run out of that trick, the
// one that was marked last moves here. Returns false if the cheat could never be allowed.
pub fn Game.mark(edit self, cheat: Cheat) -> ignorable Bool {
  claim @setup == old @setup
  claim result == (@setup.has_moment_for(cheat) and @setup.pocket.holds(cheat.trick) > 0)
  claim if result { @cheats.has(cheat) } else { @cheats == old @cheats }

  // Nothing else is lost if there's room, so a solution can be marked one cheat at a time.
  claim if result and old @left(cheat.trick) > 0 {
    @cheats == (old @cheats).filter(other => other.verse != cheat.verse) + [cheat]
  }

  if not @setup.has_moment_for(cheat) or @setup.pocket.holds(cheat.trick) == 0 { return false }
  @take_back(cheat.verse)
  if @left(cheat.trick) == 0 {
    @cheats.remove(@cheats.find_last_where(other => other.trick == cheat.trick) else never)
  }

  prove @left(cheat.trick) > 0
  prove every other in @cheats { other.verse != cheat.verse }
  @cheats.push(cheat)
  true
}
