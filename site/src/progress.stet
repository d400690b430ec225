// What the browser remembers between visits, and how that's read, added to and merged. Levels are
// known by their keys.
import json { Json }
import ./entries { Entries }
import ./game { Game }
import ./levels { Level, LevelId }
import ./verse { Cheat }

pub data Progress {
  solved: List<Text> = [],
  marked: Map<Text, List<Cheat>> = Map(),
  opened: List<Text> = [],  // The codes of own puzzles, oldest first.
}

pub Progress is Json

// What a level's cheats and win are saved under.
pub fn key_of(id: LevelId) -> Text {
  match id {
    :playtime(number) => "playtime-{number}"
    :surprise(number) => "surprise-{number}"
    :own(entries) => "own-{entries.code()}"
  }
}

// No level is saved over another. Own puzzles have different keys because each one's code reads
// back as its entries.
pub proof fn each_level_has_its_own_key(one: Level, other: Level) {
  claim if key_of(one.id) returns key and key_of(other.id) returns other_key {
    (if one.id is :own(entries) { Entries.from_code(entries.code()) == entries })
      and (key == other_key) == (one.id == other.id)
  }
}

// A repeated name or a deep value would otherwise spoil the whole text.
const lenient = json.Options { allow_duplicates: true, keep_deeper_raw: true }

// No puzzle that follows the rules has a code, or a key in the save, as long as this. Its 290
// characters of up to 128 bytes come to about 50,000 in base64.
const too_long_for_a_code = 60_000

// Reads a save an entry at a time, so that one that can't be read costs only itself. Returns none
// if the text isn't a JSON object.
pub fn read_progress(text: Str) -> Progress? {
  save = json.parse_with(text, lenient) catch _ { return none }
  if save.root().as_object() is none { return none }

  var progress = Progress {}
  for win in save.at("solved").as_list() else json.no_items {
    progress.solved.push(win.as_text() else continue)
  }

  for entry in save.at("marked").as_object() else json.no_members {
    progress.marked[entry.name] = json.try_decode<List<Cheat>>(entry.value.json()) else continue
  }

  for code in save.at("opened").as_list() else json.no_items {
    progress.opened.push(code.as_text() else continue)
  }

  // An older page took in puzzles of any size, and each move would have to read and write them.
  progress.solved.retain(key => key.size < too_long_for_a_code)
  progress.marked.retain((key, _) => key.size < too_long_for_a_code)
  progress.opened.retain(code => code.size < too_long_for_a_code)
  progress
}

// Lists an own puzzle, and returns false if there was no need.
pub fn Progress.add_opened(edit self, id: LevelId) -> ignorable Bool {
  claim identical(self, Progress { ..old self, opened: @opened })
  claim if id is :own(entries) and not (old @opened).has(entries.code()) {
    result and @opened == old @opened + [entries.code()]
  } else {
    not result and @opened == old @opened
  }

  :own(entries) = id else return false
  if @opened.has(entries.code()) { return false }
  @opened.push(entries.code())
  true
}

pub fn Progress.record(edit self, game: Game) {
  spec own = key_of(game.level.id)

  // Only a win solves a level, and only its own. No earlier win is lost.
  claim every other: Text {
    @solved.has(other) == ((old @solved).has(other) or (other == own and game.is_won()))
  }

  claim @marked.get(own) == game.cheats
  claim every other: Text {
    other == own or @marked.get(other) == (old @marked).get(other)
  }

  claim @opened == old @opened

  key = key_of(game.level.id)
  @marked[key] = game.cheats
  if game.is_won() and not @solved.has(key) { @solved.push(key) }
}

pub fn Progress.cheats_at(self, key: Str) -> List<Cheat> { @marked.get(key) else [] }

// Newest first. A text that isn't a code costs only itself.
pub fn Progress.own_puzzles(self) -> List<Entries> {
  // Whatever an older page let in, just the puzzles that follow today's rules are listed.
  spec saved = @opened.reversed().filter_map(code => Entries.from_code(code))
  claim every entries in result { entries.follow_the_rules() and saved.has(entries) }
  claim every entries in saved { result.has(entries) or not entries.follow_the_rules() }

  @opened.reversed()
    .filter_map(code => Entries.from_code(code))
    .filter(entries => entries.first_bad_field() is none)
}

// This is `before` with any changes that couldn't be saved, and other tabs have since saved
// `after`. Returns `after` with those changes too.
pub fn Progress.carried_over(self, before: Progress, after: Progress) -> Progress {
  // No saved win is lost, nor one that's waiting to be saved, and no other is made up.
  claim every key: Text {
    result.solved.has(key)
      == (after.solved.has(key) or (@solved.has(key) and not before.solved.has(key)))
  }

  // The same goes for the list of own puzzles.
  claim every code: Text {
    result.opened.has(code)
      == (after.opened.has(code) or (@opened.has(code) and not before.opened.has(code)))
  }

  // A level keeps this tab's cheats, unless another tab has changed them since.
  claim every key: Text {
    if @marked.has(key) and after.cheats_at(key) == before.cheats_at(key) {
      result.marked.get(key) == @marked.get(key)
    } else {
      result.marked.get(key) == after.marked.get(key)
    }
  }

  var merged = after
  merged.solved += @solved.filter(key => not before.solved.has(key) and not after.solved.has(key))
  merged.opened += @opened.filter(
    code => not before.opened.has(code) and not after.opened.has(code)
  )
  for key, cheats in @marked {
    if after.cheats_at(key) == before.cheats_at(key) { merged.marked[key] = cheats }
  }

  merged
}
