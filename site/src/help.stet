// The rules, in a dialog.
import icons { Icon }
import widgets/dialog
import widgets/shortcuts
import ./keys
import ./play
import ./tricks { TrickIcon }
import ./verse { Trick }
import ./wording { trick_effect, trick_title }

var is_open = false

pub fn open() { @is_open = true }

pub view Help() {
  <button class="ghost icon" aria-label="How to play" data-tip="How to play" on.click={open()}>
    <Icon name={icons.circle_question_mark}/>
  </button>
  if @is_open {
    <dialog.Dialog class="help" aria-label="The rules" on.close={@is_open = false}>
      <h2 tabindex="-1" autofocus>"How to play"</h2>
      <p>
        "{play.counter} says a rhyme round the circle, one child to a word. Whoever gets the last "
        "word goes out, to the Suns and the Moons by turns, and the next verse begins with the "
        "next child. The last one standing is captain."
      </p>
      <p>
        "The chart is the circle laid flat, with each word under the child that it lands on. "
        "Choose a cheat and pick a word, until all of {play.counter}’s wishes are met. A verse has "
        "room for one cheat, and for none if Miss Finch is watching. To make a puzzle harder, press "
        "the button at a verse’s number and she watches that verse too, so long as you could still "
        "win, until you press it again."
      </p>
      <ul>
        for trick in Trick.all {
          <li>
            <TrickIcon trick={trick}/>
            <span><b>"{trick_title(trick)}. "</b>{trick_effect(play.level, trick)}</span>
          </li>
        }
      </ul>
      <details class="wide-only">
        <summary>"Keys"</summary>
        <p>
          "On the chart, Left and Right go through a verse, and Up and Down go to another. Enter "
          "marks a cheat, and Delete takes it back."
        </p>
        <shortcuts.Sheet commands={keys.commands}/>
      </details>
      <button class="primary" on.click={@is_open = false}>"Back to the playground"</button>
    </dialog.Dialog>
  }
}
