// The links from one level to another. Each level has an address of its own.
import icons { Icon }
import router
import ./levels { Level }
import ./play
import ./progress
import ./surprises

// The level that the address asks for, or else the one that the player has got up to.
pub fn wanted_level() -> Level {
  levels.numbered(number_in_address("playtime"))
    else surprises.numbered(number_in_address("surprise"))
    else progress.first_unsolved()
}

fn number_in_address(name: Str) -> Int { router.query(name)?.to_int() else 0 }

// An address that names no level would mean another one after a win, and Back couldn't return.
pub fn name_in_address(level: Level) {
  if number_in_address(level.series.name) == level.number { return }
  match level.series {
    :playtime => router.replace("?playtime={level.number}")
    :surprise => router.replace("?surprise={level.number}")
  }
}

// Goes to any surprise but the one that's open.
fn open_surprise() {
  step = 1 + Random.below(surprises.how_many - 1)
  router.push("?surprise={(play.level.number - 1 + step) % surprises.how_many + 1}")
}

pub view Hopscotch() {
  <nav class="hopscotch" aria-label="Playtimes">
    for level in levels.all key level.number {
      is_solved = progress.is_solved(level)
      <a
        href="?playtime={level.number}"
        class.solved={is_solved}
        aria-label="{level.number}. {level.title}{if is_solved { " (solved)" } else { "" }}"
        aria-current={if level.key() == play.level.key() { "page" }}
        data-tip={level.title}
      >
        {level.number}
      </a>
    }
    <button
      aria-label="Surprise me"
      data-tip="Surprise me"
      aria-current={if play.level.series == :surprise { "page" }}
      on.click={open_surprise()}
    >
      <Icon name={icons.dices}/>
    </button>
  </nav>
}

pub view NextLink() {
  if play.level.series == :playtime and levels.numbered(play.level.number + 1) is some(next) {
    <a class="button primary next" href="?playtime={next.number}">
      "Next playtime"<Icon name={icons.arrow_right}/>
    </a>
  } else {
    <button class="primary next" on.click={open_surprise()}>
      "Try a surprise"<Icon name={icons.dices}/>
    </button>
  }
}
