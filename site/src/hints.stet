// Advice that builds on what the player has marked, as far as that can still win.
import ./game { Game }
import ./solver
import ./verse { Cheat }

pub type Hint = take_back(Cheat) | mark(Cheat)

pub fn Hint.cheat(self) -> Cheat {
  match self {
    :take_back(cheat) | :mark(cheat) => cheat
  }
}

pub fn hint_for(game: Game) -> Hint? {
  claim (result is none) == game.is_won()

  // A cheat that's suggested leads to a win, along with all that are marked already.
  claim if result is some(:mark(cheat)) { game.setup().can_be_won_from(game.cheats + [cheat]) }

  // A player who's on the way to a win is never told to take a cheat back.
  claim if result is some(:take_back(_)) { not game.setup().can_be_won_from(game.cheats) }

  // The one to take back is the first that was a mistake.
  claim if result is some(:take_back(cheat)) {
    any index, marked in game.cheats {
      marked == cheat
        and game.setup().can_be_won_from(game.cheats[..index])
        and not game.setup().can_be_won_from(game.cheats[..index + 1])
    }
  }

  if game.is_won() { return none }
  marked = game.cheats
  prove game.setup().can_be_won_from(marked[..0])
  for kept in reverse 0..marked.size + 1 {
    invariant every more in kept..marked.size + 1 {
      not game.setup().can_be_won_from(marked[..more])
    }

    solution = solver.solve(game.setup(), kept: marked[..kept]) else continue
    if kept < marked.size { return :take_back(marked[kept]) }
    return :mark(try solution.get(kept))
  }

  none
}
