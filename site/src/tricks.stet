// The pocket of tricks that the player picks from, and the buttons that undo them.
import icons { Icon }
import ./hopscotch { NextLink }
import ./play
import ./verse { Trick }
import ./wording { trick_advice, trick_title }

pub view TrickIcon(trick: Trick) {
  match trick {
    :extra => <Icon name={icons.plus}/>
    :skip => <Icon name={icons.redo_dot}/>
    :reverse => <Icon name={icons.arrow_left_right}/>
  }
}

pub view Tricks() {
  <div class="tricks">
    <div class="pocket" role="group" aria-label="Dot’s cheats">
      for trick in play.tricks { <TrickButton trick={trick}/> }
    </div>
    <button
      class="ghost icon"
      aria-label="Undo"
      data-tip="Undo"
      disabled={not play.history.can_undo()}
      on.click={play.undo()}
    >
      <Icon name={icons.undo_2}/>
    </button>
    <button
      class="ghost icon"
      aria-label="Rub out every cheat"
      data-tip="Rub out every cheat"
      disabled={play.game.cheats.is_empty()}
      on.click={play.start_again()}
    >
      <Icon name={icons.eraser}/>
    </button>
  </div>
}

view TrickButton(trick: Trick) {
  <button
    class="trick"
    class.spent={play.game.left(trick) == 0}
    id="trick-{trick.name}"
    aria-pressed={play.held == trick}
    on.click={play.hold(trick)}
  >
    <TrickIcon trick={trick}/>
    <span>{trick_title(trick)} <small>"{play.game.left(trick)} left"</small></span>
  </button>
}

pub view Advice() {
  <p class="advice" role="status">
    if play.is_won {
      <b>"Rigged! Dot is captain, and nobody suspects a thing."</b>
      <NextLink/>
    } else if play.game.left(play.held) == 0 {
      "None of those left. Pick another word to move one, or pick a cheat to take it back."
    } else {
      {trick_advice(play.held)}
    }
  </p>
}
