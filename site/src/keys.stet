// The keyboard: shortcuts for the whole page, and the arrows within the chart.
import widgets/list_keys
import widgets/shortcuts { Command }
import ./help
import ./play
import ./recital
import ./sight
import ./verse { Trick }
import ./wording { trick_title }

pub type Action = hold(Trick) | hint | undo | recite | help

// The tricks are numbered in the order that the pocket shows them.
pub live commands: List<Command<Action>> = List.filled_by(play.tricks.size, hold_command) + [
  Command { id: Action.hint, label: "Hint", keys: "h" },
  Command { id: Action.undo, label: "Undo", keys: "mod+z" },
  Command { id: Action.recite, label: "Count it out, or stop", keys: "c" },
  Command { id: Action.help, label: "How to play", keys: "?" },
]

fn hold_command(index: Int) -> Command<Action> {
  trick = play.tricks[index]
  Command { id: :hold(trick), label: trick_title(trick), keys: "{index + 1}" }
}

var listener = shortcuts.Listener()

pub fn press_on_page(event: KeyEvent) {
  match @listener.press(event, @commands) else return {
    :hold(trick) => play.hold(trick)
    :hint => sight.show_next_hint()
    :undo => play.undo()
    :recite => recital.toggle()
    :help => help.open()
  }
}

// The arrows go from word to word and from verse to verse, and Delete takes back a verse's cheat.
pub fn press_on_word(event: KeyEvent, verse: Int, word: Int) {
  if event.alt or event.ctrl or event.meta { return }
  if event.key is "Delete" | "Backspace" {
    play.take_back(verse)
    sight.focus_word(verse, word)
  } else if list_keys.move_for(event.key, :row) is some(move) {
    sight.focus_word(verse, moved(move, word, play.setup.words))
  } else if list_keys.move_for(event.key, :column) is some(move) {
    sight.focus_word(moved(move, verse, play.count.verses.size), word)
  } else {
    return
  }

  event.prevent_default()
}

fn moved(move: list_keys.Move, from: Int, count: Int) -> Int {
  list_keys.item_after(move, from, count, :stop, _ => true) else from
}
