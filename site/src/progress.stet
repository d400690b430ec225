// What the browser remembers between visits. Levels are known by their keys.
import json { Json }
import storage
import ./game { Game }
import ./levels { Level }
import ./play
import ./verse { Cheat }

data Progress { solved: List<Text> = [], marked: Map<Text, List<Cheat>> = Map() }
Progress is Json

fn Progress.record(edit self, game: Game) {
  spec own = game.level.key()

  // Only a win solves a level, and only its own. No earlier win is lost.
  claim every other: Text {
    @solved.has(other) == ((old @solved).has(other) or (other == own and game.is_won()))
  }

  claim @marked.get(own) == game.cheats
  claim every other: Text {
    other == own or @marked.get(other) == (old @marked).get(other)
  }

  key = game.level.key()
  @marked[key] = game.cheats
  if game.is_won() and not @solved.has(key) { @solved.push(key) }
}

live saved = storage.slot("progress", Progress {}, on.outside_change: play.catch_up())

// A level stays solved even if its cheats are rubbed out afterward.
pub fn is_solved(level: Level) -> Bool { @saved.value.solved.has(level.key()) }

pub fn first_unsolved() -> Level {
  levels.all.first_where(level => not is_solved(level)) else levels.all[0]
}

// The saved cheats are marked afresh, so any that the level doesn't allow are dropped.
pub fn game_for(level: Level) -> Game {
  Game.after_marking(level, @saved.value.marked.get(level.key()) else [])
}

pub fn save(game: Game) { @saved.change(it => it.record(game)) }
