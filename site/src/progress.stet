// What the browser remembers between visits. Levels are known by their keys.
import json { Json }
import storage
import ./game { Game }
import ./levels { Level }
import ./verse { Cheat }

data Progress { solved: List<Text> = [], marked: Map<Text, List<Cheat>> = Map() }
Progress is Json

live saved = storage.slot("progress", Progress {})

// A level stays solved even if its cheats are rubbed out afterward.
pub fn is_solved(level: Level) -> Bool { @saved.value.solved.has(level.key()) }

pub fn first_unsolved() -> Level {
  levels.all.first_where(level => not is_solved(level)) else levels.all[0]
}

// The saved cheats are marked afresh, so any that the level doesn't allow are dropped.
pub fn game_for(level: Level) -> Game {
  Game.after_marking(level, @saved.value.marked.get(level.key()) else [])
}

pub fn save(game: Game) {
  key = game.level.key()
  @saved.change(it => {
    it.marked[key] = game.cheats
    if game.is_won() and not it.solved.has(key) { it.solved.push(key) }
  })
}
