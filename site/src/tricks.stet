// The pocket of tricks that the player picks from, and the buttons that undo them.
import icons { Icon }
import ./hopscotch { NextLink }
import ./play
import ./sight
import ./verse { Trick }
import ./wording { hint_text, idle_text, trick_effect, trick_title }

pub view TrickIcon(trick: Trick) {
  match trick {
    :extra => <Icon name={icons.plus}/>
    :skip => <Icon name={icons.redo_dot}/>
    :reverse => <Icon name={icons.arrow_left_right}/>
  }
}

pub view Tricks() {
  <div class="tricks">
    <div class="pocket" role="group" aria-label="{play.counter}’s cheats">
      for trick in play.tricks { <TrickButton trick={trick}/> }
    </div>
    <Tool label="Hint" disabled={play.is_won} on.click={sight.show_next_hint()}>
      <Icon name={icons.lightbulb}/>
    </Tool>
    <Tool label="Undo" disabled={not play.history.can_undo()} on.click={play.undo()}>
      <Icon name={icons.undo_2}/>
    </Tool>
    <Tool label="Rub out" disabled={play.game.cheats.is_empty()} on.click={play.rub_out()}>
      <Icon name={icons.eraser}/>
    </Tool>
  </div>
}

view Tool(label: Str, children: view(), ...button) {
  <button class="ghost tool" ...>children()<span>{label}</span></button>
}

view TrickButton(trick: Trick) {
  <button
    class="trick"
    class.spent={play.game.left(trick) == 0}
    id="trick-{trick.name}"
    aria-pressed={play.held == trick}
    on.click={play.hold(trick)}
  >
    <TrickIcon trick={trick}/>
    <span>{trick_title(trick)} <small>"{play.game.left(trick)} left"</small></span>
  </button>
}

pub view Advice() {
  <p class="advice" role="status">
    if play.is_won {
      <b>"Rigged! {play.counter} is captain, and nobody suspects a thing."</b>
      <NextLink/>
    } else if play.hint is some(hint) {
      <span class="hint">{hint_text(hint, play.is_hint_exact, play.level.rhyme)}</span>
    } else if play.idle_cheat is some(cheat) {
      {idle_text(cheat)}
    } else if play.game.left(play.held) == 0 {
      "None of those left. Pick another word to move one, or pick a cheat to take it back."
    } else {
      "Pick a word on the chart. {trick_effect(play.level, play.held)}"
    }
  </p>
}
