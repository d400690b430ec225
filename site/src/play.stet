// The level that's open, and what the player has done to it.
import extra/undo
import widgets/toasts
import ./band { Mark }
import ./game { Game }
import ./levels { Level }
import ./verse { Cheat, Trick }

pub var level = levels.all[0]
pub var game = Game(levels.all[0].puzzle.setup)
pub var history = undo.History<Game>.new()

// The trick that a click on a word plays.
pub var held = Trick.extra

pub live setup = @game.setup
pub live words = @level.rhyme.words()
pub live count = @game.count()
pub live is_won = @game.is_won()
pub live tricks = Trick.all.filter(trick => @setup.pocket.holds(trick) > 0)

pub fn hold(trick: Trick) {
  if @tricks.has(trick) { @held = trick }
}

// Plays the held trick on a word, or takes back the cheat that's there already.
pub fn press(verse: Int, mark: Mark) {
  if @setup.watched.has(verse) {
    toasts.show("Not now! Miss Finch is watching verse {verse + 1}.", duration: 3s)
    return
  }

  cheat = new_cheat_at(verse, mark) else return take_back(verse)
  @history.change(edit @game, it => it.mark(cheat))
}

// The cheat that pressing a mark would add, which is none if it would take one back.
fn new_cheat_at(verse: Int, mark: Mark) -> Cheat? {
  :word(word) = mark.kind else return none
  cheat = Cheat { verse, word, trick: @held }
  if mark.is_cheat or @game.cheats.has(cheat) { none } else { cheat }
}

pub fn take_back(verse: Int) { @history.change(edit @game, it => it.take_back(verse)) }

pub fn start_again() { @history.change(edit @game, it => it = Game(it.setup)) }

pub fn undo() { @history.undo(edit @game) }
