// Advice that builds on what the player has marked, as far as that can still win.
import ./game { Game }
import ./solver
import ./verse { Cheat }

pub type Hint = take_back(Cheat) | mark(Cheat)

pub fn Hint.cheat(self) -> Cheat {
  match self {
    :take_back(cheat) | :mark(cheat) => cheat
  }
}

// There's no hint for a game that's already won.
pub fn hint_for(game: Game) -> Hint? {
  marked = game.cheats
  for kept in reverse 0..=marked.size {
    solution = solver.solve(game.setup(), kept: marked[..kept]) else continue
    if kept < marked.size { return :take_back(marked[kept]) }
    return :mark(try solution.get(kept))
  }

  none
}
