// The level that's open, and what the player has done to it.
import ./game { Game }
import ./levels

pub var level = levels.all[0]
pub var game = Game(levels.all[0].puzzle.setup)

pub live setup = @game.setup
pub live words = @level.rhyme.words()
pub live count = @game.count()
