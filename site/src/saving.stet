// Keeps the player's progress in the browser's storage, which all tabs share. It's `play.sync` that
// decides when to read and write it.
import storage
import widgets/toasts
import ./entries { Entries }
import ./game { Game }
import ./levels { Level, LevelId }
import ./playtimes
import ./progress { Progress, key_of, read_progress }

pub const storage_key = "progress"

// This slot only writes, and knows when it can't. Its value isn't used, since a slot reads all of a
// save or none, and stops following other tabs once a save has failed.
live slot = storage.slot(storage_key, Progress {}, shows_notice: false)

// The slot's own notice would lie over the toasts. One with a button goes when its task stops.
task warn_while_unsaved {
  run while @slot.has_failed

  warning = "Your changes couldn't be saved on this device."
  _ = await toasts.show_with_button(warning, "Dismiss", kind: :error, duration: 0s)
}

// What the browser held when this tab last looked, and the same with any changes that didn't fit.
var stored = newest_save() else Progress {}
var current = @stored

// A level stays solved even if its cheats are rubbed out afterward.
pub fn is_solved(id: LevelId) -> Bool { @current.solved.has(key_of(id)) }

pub fn first_unsolved() -> Level {
  playtimes.all.first_where(level => not is_solved(level.id)) else playtimes.all[0]
}

// The saved cheats are marked afresh, so any that the level doesn't allow are dropped.
pub fn game_for(level: Level) -> Game {
  Game.after_marking(level, @current.cheats_at(key_of(level.id)))
}

pub fn own_puzzles() -> List<Entries> { @current.own_puzzles() }

// If the save can't be read at all, the tab keeps what it has.
pub fn take_up_newest() {
  newest = newest_save() else return
  @current = @current.carried_over(@stored, newest)
  @stored = newest
}

fn newest_save() -> Progress? {
  read_progress(Storage.get(:local, storage_key) else return Progress {})
}

// An own puzzle was listed when it was opened, but the list may have been lost since, to cleared
// storage or to a tab with an older page. Listing it again keeps a way back to its cheats and win.
pub fn save(game: Game) {
  @current.record(game)
  @current.add_opened(game.level.id)
  write()
}

// Lists an own puzzle in the maker, even if it's never played.
pub fn list(id: LevelId) {
  if @current.add_opened(id) { write() }
}

// This replaces the whole save, so `take_up_newest` has to come before the change that it writes.
fn write() {
  @slot.set(@current)
  if not @slot.has_failed { @stored = @current }
}
