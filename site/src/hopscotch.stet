// The links from one level to another. Each level has an address of its own.
import icons { Icon }
import router
import ./levels { Level }
import ./play
import ./progress

// The level that the address asks for, or else the one that the player has got up to.
pub fn wanted_level() -> Level {
  levels.numbered(router.query("playtime")?.to_int() else 0) else progress.first_unsolved()
}

pub view Hopscotch() {
  <nav class="hopscotch" aria-label="Playtimes">
    for level in levels.all key level.number {
      is_solved = progress.is_solved(level)
      <a
        href="?playtime={level.number}"
        class.solved={is_solved}
        aria-label="{level.number}. {level.title}{if is_solved { " (solved)" } else { "" }}"
        aria-current={if level.key() == play.level.key() { "page" }}
        data-tip={level.title}
      >
        {level.number}
      </a>
    }
  </nav>
}

pub view NextLink() {
  if levels.numbered(play.level.number + 1) is some(next) {
    <a class="button primary next" href="?playtime={next.number}">
      "Next playtime"<Icon name={icons.arrow_right}/>
    </a>
  }
}
