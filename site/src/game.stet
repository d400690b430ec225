// A level that's being played, with the cheats that have been marked so far.
import ./count { Count }
import ./levels { Level }
import ./puzzle { Setup, times_played }
import ./solver
import ./verse { Cheat, Trick }

pub type Game {
  pub readonly level: Level,
  pub readonly asked: List<Int>,     // The verses that the player has asked Miss Finch to watch.
  pub readonly cheats: List<Cheat>,  // These are in the order that they were marked.
}
  claim @level.puzzle.setup.allows(@cheats) and keep_out_of(@asked, @cheats)
  // Whatever she has been asked, the allowed cheats can win.
  claim any win: List<Cheat> {
    @level.puzzle.setup.is_won_by(win) and keep_out_of(@asked, win)
  }
  claim every method { @level == old @level }

spec fn keep_out_of(verses: [Int], cheats: [Cheat]) -> Bool {
  every cheat in cheats { not verses.has(cheat.verse) }
}

pub fn Game.new(take level: Level) -> Game {
  claim result.level == level and result.asked.is_empty() and result.cheats.is_empty()

  Game { level, asked: [], cheats: [] }
}

// Marks the cheats one after another, as a player would. Any that the level doesn't allow drop out.
pub fn Game.after_marking(level: Level, cheats: [Cheat]) -> Game {
  claim result.level == level and result.asked.is_empty()
  claim if level.puzzle.setup.allows(cheats) { result.cheats == cheats }

  var game = Game(level)
  for index, cheat in cheats {
    invariant game.level == level and game.asked.is_empty()
    invariant if level.puzzle.setup.allows(cheats) { game.cheats == cheats[..index] }

    // An allowed cheat finds room in the pocket and in its verse, so it moves no other.
    prove if level.puzzle.setup.allows(cheats) {
      game.left(cheat.trick) > 0 and every other in game.cheats { other.verse != cheat.verse }
    }

    game.mark(cheat)
  }

  game
}

// The level's setup as it's being played, with the verses that were asked for watched too.
pub fn Game.setup(self) -> Setup {
  spec opened = @level.puzzle.setup
  claim result == Setup { ..opened, watched: result.watched }
  claim every verse: Int {
    result.watched.has(verse) == (opened.watched.has(verse) or @asked.has(verse))
  }

  // Once she has looked away from them all, it's just the puzzle that was opened.
  claim if @asked.is_empty() { result == opened }

  @level.puzzle.setup.also_watching(@asked)
}

// The count that the chart shows has a beat for each word of the rhyme that it shows.
pub fn Game.count(self) -> Count {
  claim result == @level.puzzle.setup.count(@cheats)
  claim every verse in result.verses { verse.is_by_the_rules(@level.rhyme.words().size) }

  // It's a count of the whole circle, with every cheat that's marked and no other.
  claim result.verses.size == @setup().children - 1
  claim every cheat in @cheats { result.verses[cheat.verse].cheat == cheat }
  claim every index, verse in result.verses {
    if verse.cheat is some(cheat) { @cheats.has(cheat) and cheat.verse == index }
  }

  @setup().count(@cheats)
}

pub fn Game.is_won(self) -> Bool {
  claim result == @setup().is_won_by(@cheats)

  @setup().is_goal_met(@count())
}

pub fn Game.left(self, trick: Trick) -> Int {
  claim result >= 0
  claim result + @cheats.count(cheat => cheat.trick == trick) == @setup().pocket.holds(trick)

  @setup().pocket.holds(trick) - times_played(@cheats, trick)
}

// A cheat is idle if taking back just that one would leave the order of going out as it is.
fn Game.is_idle(self, cheat: Cheat) -> Bool {
  others = @cheats.filter(other => other != cheat)
  @setup().count(others).has_same_order_as(@count())
}

pub fn Game.first_idle_cheat(self) -> Cheat? {
  claim (result is none) == every cheat in @cheats { not @is_idle(cheat) }
  claim if result is some(idle) { @cheats.has(idle) and @is_idle(idle) }
  claim if result is some(idle) {
    every cheat in @cheats { cheat.verse >= idle.verse or not @is_idle(cheat) }
  }

  @cheats.filter(cheat => @is_idle(cheat)).min_by(cheat => cheat.verse)
}

// `after` is the game with one cheat taken back. If the player was told that it changes nobody's
// fate, no fate has changed. And if none has, the player was told that of it, or of an earlier one.
pub proof fn the_player_is_told_the_truth(game: Game, cheat: Cheat, after: Game) {
  require game.cheats.has(cheat) and after.level == game.level
  require after.cheats == game.cheats.filter(other => other != cheat)

  spec (with_it, without) = (game.count(), after.count())
  spec fates_are_the_same = without.captain == with_it.captain
    and every index, verse in with_it.verses { without.verses[index].out() == verse.out() }
  claim if game.first_idle_cheat() == cheat { fates_are_the_same }
  claim if fates_are_the_same {
    game.first_idle_cheat() is some(named) and named.verse <= cheat.verse
  }
}

pub fn Game.take_back(edit self, verse: Int) {
  claim @cheats == (old @cheats).filter(cheat => cheat.verse != verse) and @asked == old @asked

  @cheats = @cheats.filter(cheat => cheat.verse != verse)
}

pub fn Game.rub_out(edit self) {
  claim @cheats.is_empty() and @asked == old @asked

  @cheats = []
}

// Takes another game's cheats in place of its own, apart from those in a verse that's asked for.
pub fn Game.take_up(edit self, other: Game) {
  require other.level == @level
  claim @cheats == other.cheats.filter(cheat => not @asked.has(cheat.verse))
    and @asked == old @asked

  kept = other.cheats.filter(cheat => not @asked.has(cheat.verse))
  prove every trick: Trick {
    times_played(kept, trick) <= times_played(other.cheats, trick)
  }

  prove every later in 0..kept.size {
    every earlier in 0..later { kept[earlier].verse != kept[later].verse }
  }

  @cheats = kept
}

// Has Miss Finch watch one more verse, whose cheat goes back into the pocket. Returns false if
// she's watching it already, or if no cheats could win with her there.
pub fn Game.ask_to_watch(edit self, verse: Int) -> ignorable Bool {
  spec before = old @setup()
  claim result
    == (not before.watched.has(verse) and before.also_watching([verse]).can_be_won_from([]))
  claim if result {
    @asked == old @asked + [verse]
      and @cheats == (old @cheats).filter(cheat => cheat.verse != verse)
  } else {
    identical(self, old self)
  }

  // A win stands unless it had a cheat in that verse.
  claim if old @is_won() and every cheat in old @cheats { cheat.verse != verse } { @is_won() }

  if @setup().watched.has(verse) or solver.solve(@setup().also_watching([verse])) is none {
    return false
  }

  @take_back(verse)
  @asked.push(verse)
  true
}

pub fn Game.look_away(edit self, verse: Int) {
  claim @asked == (old @asked).filter(other => other != verse) and @cheats == old @cheats

  @asked = @asked.filter(other => other != verse)
}

// Marks a cheat, in place of any that its verse had. If the pocket has run out of that trick, the
// one that was marked last moves here. Returns false if the cheat could never be allowed.
pub fn Game.mark(edit self, cheat: Cheat) -> ignorable Bool {
  claim result == (@setup().has_moment_for(cheat) and @setup().pocket.holds(cheat.trick) > 0)
  claim result or @cheats == old @cheats
  claim @asked == old @asked

  // Its verse's cheat goes. If the pocket then has none of its kind, so does the last of that kind.
  // No other is lost.
  spec others = (old @cheats).filter(other => other.verse != cheat.verse)
  claim if result {
    if times_played(others, cheat.trick) < @setup().pocket.holds(cheat.trick) {
      @cheats == others + [cheat]
    } else {
      any index, moved in others {
        moved.trick == cheat.trick
          and times_played(others[index + 1..], cheat.trick) == 0
          and @cheats == others[..index] + others[index + 1..] + [cheat]
      }
    }
  }

  if not @setup().has_moment_for(cheat) or @setup().pocket.holds(cheat.trick) == 0 { return false }
  @take_back(cheat.verse)
  if @left(cheat.trick) == 0 {
    prove times_played(@cheats, cheat.trick) > 0
    proof count_range(@cheats, other => other.trick == cheat.trick)
    last = @cheats.find_last_where(other => other.trick == cheat.trick) else never
    proof fewer_are_allowed(@setup(), @cheats, last)
    @cheats.remove(last)
  }

  prove @left(cheat.trick) > 0
  prove every other in @cheats { other.verse != cheat.verse }
  spec kept = @cheats
  @cheats.push(cheat)
  proof one_more_is_allowed(@setup(), kept, cheat, @cheats)
  true
}

proof fn fewer_are_allowed(setup: Setup, cheats: List<Cheat>, index: Int) {
  require setup.allows(cheats) and 0 <= index < cheats.size

  spec rest = cheats[..index] + cheats[index + 1..]
  claim setup.allows(rest)

  // Taking a cheat away can't overdraw the pocket.
  prove every trick: Trick { times_played(rest, trick) <= times_played(cheats, trick) }
}

proof fn one_more_is_allowed(setup: Setup, cheats: List<Cheat>, cheat: Cheat, all: List<Cheat>) {
  require setup.allows(cheats) and setup.has_moment_for(cheat)
  require times_played(cheats, cheat.trick) < setup.pocket.holds(cheat.trick)
  require every other in cheats { other.verse != cheat.verse }
  require all == cheats + [cheat]
  claim setup.allows(all)
}

// Whichever game the page holds, an honest count loses it and a player can mark cheats that win it.
pub proof fn every_game_needs_cheats_and_can_be_won(game: Game) {
  claim if game.cheats.is_empty() { not game.is_won() }
  claim Game.after_marking(game.level, game.level.puzzle.solution).is_won()
  claim game.setup().can_be_won_from([])
}

// Asking changes nothing about what wins, and a reload, which forgets it, loses no cheat and no
// win.
pub proof fn asking_only_takes_verses_away(game: Game) {
  claim game.is_won() == game.level.puzzle.setup.is_won_by(game.cheats)
  claim Game.after_marking(game.level, game.cheats).cheats == game.cheats
}
