// The links from one level to another. Each level has an address of its own.
import icons { Icon }
import router
import ./entries { Entries }
import ./levels { Level, LevelId }
import ./play
import ./playtimes
import ./saving
import ./surprises

// This is a live value, since working out an own puzzle's pocket can take a moment.
live named_level: Level? = playtimes.numbered(number_in_address("playtime"))
  else surprises.numbered(number_in_address("surprise"))
  else own_level_in_address()

// The level that the address asks for, or else the one that the player has got up to.
pub fn wanted_level() -> Level { @named_level else saving.first_unsolved() }

pub fn is_address_broken() -> Bool {
  @named_level is none
    and ["playtime", "surprise", "own"].any(name => router.query(name) is not none)
}

fn number_in_address(name: Str) -> Int { router.query(name)?.to_int() else 0 }

fn own_level_in_address() -> Level? {
  entries = try Entries.from_code(try code_in_address())
  Level.own(entries.tidied()) catch _ { return none }
}

fn code_in_address() -> Text? {
  if router.query("own") is none { none } else { router.fragment() }
}

// An own puzzle goes after the "#". No server sees that part, so none can find it too long.
pub fn address_of(id: LevelId) -> Href {
  match id {
    :playtime(number) => "?playtime={number}"
    :surprise(number) => "?surprise={number}"
    :own(entries) => "?own#{entries.code()}"
  }
}

// An address that names no level would mean another one after a win, and Back couldn't return.
pub fn name_in_address(level: Level) {
  is_named = match level.id {
    :playtime(number) => number_in_address("playtime") == number
    :surprise(number) => number_in_address("surprise") == number
    :own(entries) => code_in_address() == entries.code()
  }

  if not is_named { router.replace(address_of(level.id)) }
}

// Goes to any surprise but the one that's open.
fn open_surprise() {
  from = if play.level.id is :playtime(number) | :surprise(number) { number } else { 1 }
  step = 1 + Random.below(surprises.how_many - 1)
  router.push(address_of(:surprise((from - 1 + step) % surprises.how_many + 1)))
}

pub view Hopscotch() {
  <nav class="hopscotch" aria-label="Playtimes">
    for index, level in playtimes.all key index {
      is_solved = saving.is_solved(level.id)
      <a
        href={address_of(level.id)}
        class.solved={is_solved}
        aria-label="{index + 1}. {level.title}{if is_solved { " (solved)" } else { "" }}"
        aria-current={if level.id == play.level.id { "page" }}
        data-tip={level.title}
      >
        {index + 1}
      </a>
    }
    <button
      aria-label="Surprise me"
      data-tip="Surprise me"
      aria-current={if play.level.id is :surprise(_) { "page" }}
      on.click={open_surprise()}
    >
      <Icon name={icons.dices}/>
    </button>
  </nav>
}

pub view NextLink() {
  if play.level.id is :playtime(number) and playtimes.numbered(number + 1) is some(next) {
    <a class="button primary next" href={address_of(next.id)}>
      "Next playtime"<Icon name={icons.arrow_right}/>
    </a>
  } else {
    <button class="primary next" on.click={open_surprise()}>
      "Try a surprise"<Icon name={icons.dices}/>
    </button>
  }
}
