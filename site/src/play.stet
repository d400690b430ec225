// The level that's open, and what the player has done to it.
import router
import storage
import extra/undo
import widgets/toasts
import ./band { Mark }
import ./count { Count }
import ./game { Game }
import ./hints { Hint, hint_for }
import ./hopscotch { is_address_broken, name_in_address, wanted_level }
import ./levels { Level }
import ./recital
import ./saving
import ./scene { Cue }
import ./verse { Cheat, Trick }
import ./wording

pub var game = saving.game_for(wanted_level())
pub var history = undo.History<Game>.new()

// Whether the level was opened in place of one that a link failed to name.
pub var is_from_broken_link = false

// The marks on the chart that the focus and the pointer are on, with their verses. Words can scroll
// under a pointer that's at rest, so the focus comes first until the pointer moves.
var focused: (Int, Mark)? = none
var hovered: (Int, Mark)? = none
live pointed = @focused else @hovered

// A hint names a verse at first, and the very word if it's asked for again.
pub var hint: Hint? = none
pub var is_hint_exact = false

pub live level = @game.level
pub live setup = @game.setup()
pub live counter = wording.counter(@level)
pub live words = @level.rhyme.words()
pub live count = @game.count()
pub live is_won = @game.is_won()
pub live idle_cheat = @game.first_idle_cheat()
pub live tricks = @setup.pocket.tricks()

// The trick that a click on a word plays. No pocket is empty, since no honest count wins.
pub var held = @tricks[0]

// The moment that the playground shows.
pub live cue = recital.cue else cue_at_rest()

fn cue_at_rest() -> Cue {
  if @is_won { return :end }
  (verse, mark) = @pointed else return :start
  :beat(verse, mark.beat)
}

// The count as it would be if the word that's pointed at were picked.
pub live preview: Count? = count_if_pressed()

fn count_if_pressed() -> Count? {
  (verse, mark) = try @pointed
  var tried = copy @game
  if tried.mark(try new_cheat_at(verse, mark)) { tried.count() } else { none }
}

task follow_address {
  restart on router.url

  wanted = wanted_level()
  if wanted.id != @level.id { open(wanted) }
  if is_address_broken() { @is_from_broken_link = true }
  name_in_address(wanted)
  if wanted.id is :own(_) { sync(:own_puzzle_opened) }
}

fn open(level: Level) {
  forget_old_count()
  @game = saving.game_for(level)
  @held = @tricks[0]
  @is_from_broken_link = false
  @history.clear()
  Window.scroll_into_view("top")
}

pub fn focus_on(verse: Int, mark: Mark) {
  @focused = (verse, mark)
  recital.clear_if_over()
}

pub fn hover_over(verse: Int, mark: Mark) {
  @hovered = (verse, mark)
  recital.clear_if_over()
}

pub fn forget_focus() { @focused = none }

pub fn forget_hover() { @hovered = none }

pub fn hold(trick: Trick) {
  if @tricks.has(trick) { @held = trick }
}

pub fn next_hint() {
  @is_hint_exact = @hint is not none
  @hint = hint_for(@game)
  if @hint is some(:mark(cheat)) { hold(cheat.trick) }
}

pub fn is_ringed(verse: Int, mark: Mark) -> Bool {
  match @hint {
    some(:mark(cheat)) => @is_hint_exact and cheat.verse == verse and mark.kind == :word(cheat.word)
    some(:take_back(cheat)) => cheat.verse == verse and mark.is_cheat
    none => false
  }
}

// Plays the held trick on a word, or takes back the cheat that's there already.
pub fn press(verse: Int, mark: Mark) {
  if @setup.watched.has(verse) {
    toasts.show("Not now! Miss Finch is watching verse {verse + 1}.", duration: 3s)
    return
  }

  cheat = new_cheat_at(verse, mark) else return take_back(verse)
  take_step(:mark(cheat))
}

// The cheat that pressing a mark would add, which is none if it would take one back.
fn new_cheat_at(verse: Int, mark: Mark) -> Cheat? {
  :word(word) = mark.kind else return none
  cheat = Cheat { verse, word, trick: @held }
  if mark.is_cheat or @game.cheats.has(cheat) { none } else { cheat }
}

pub fn take_back(verse: Int) { take_step(:take_back(verse)) }

pub fn rub_out() { take_step(:rub_out) }

pub fn ask_to_watch(verse: Int) {
  take_step(:ask_to_watch(verse))
  if not @game.asked.has(verse) { toasts.show(wording.unwinnable_text(@game, verse)) }
}

pub fn look_away(verse: Int) { take_step(:look_away(verse)) }

pub fn undo() { take_step(:undo) }

// The rest of this file keeps the open game and the save in step. The game always has the cheats
// that are saved for its level, apart from any that another tab has marked in a verse that this one
// has asked Miss Finch to watch.

type Step = mark(Cheat) | take_back(Int) | rub_out | ask_to_watch(Int) | look_away(Int) | undo

// All that the player does to the open game goes through here.
fn take_step(step: Step) {
  before = @game
  match step {
    :mark(cheat) => @game.mark(cheat)
    :take_back(verse) => @game.take_back(verse)
    :rub_out => @game.rub_out()
    :ask_to_watch(verse) => @game.ask_to_watch(verse)
    :look_away(verse) => {
      @game.look_away(verse)
      @game.take_up(saving.game_for(before.level))
    }
    :undo => @history.undo(edit @game)
  }

  if @game == before { return }
  if step != :undo { @history.record(before) }
  forget_old_count()

  // A game is saved when its cheats change. But looking away, and undoing that, only show and hide
  // a cheat that another tab has saved, and a save could erase it.
  only_shows_or_hides =
    step is :look_away(_) or (step == :undo and @game.asked.size > before.asked.size)
  if @game.cheats != before.cheats and not only_shows_or_hides { sync(:cheats_changed) }
}

type Occasion = cheats_changed | own_puzzle_opened | other_tab_saved

live other_tabs = storage.watch(saving.storage_key, on.outside_change: sync(:other_tab_saved))

// Once the page has loaded, the save is only read and written from here. It's always read first,
// since a tab that was asleep may not have heard of the newest.
fn sync(occasion: Occasion) {
  known = saving.game_for(@level)
  saving.take_up_newest()

  // The later save stands, so this tab's new cheats replace any that it hadn't heard of.
  if occasion == :cheats_changed { return saving.save(@game) }

  // Another tab can change the open game's cheats, but never what's asked here. Undo would erase
  // those cheats, so its steps are forgotten.
  newest = saving.game_for(@level)
  if newest != known {
    @game.take_up(newest)
    @history.clear()
    forget_old_count()
  }

  if occasion == :own_puzzle_opened { saving.list(@level.id) }
}

// These all belong to one count, and may name a beat that the next one hasn't got.
fn forget_old_count() {
  recital.stop()
  forget_focus()
  forget_hover()
  @hint = none
}
