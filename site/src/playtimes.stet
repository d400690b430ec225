// The twelve playtimes, from easiest to hardest. They're solved and checked when the page is built.
import ./levels { Level }
import ./puzzle { Pocket, Setup, Wish }
import ./rhymes { Traditional }
import ./solver

data Recipe {
  title: Text,
  story: Text,
  rhyme: Traditional,
  children: Int,
  smallest: Int,
  wishes: List<Wish>,
  pocket: Pocket,
  watched: List<Int> = [],
}

fn made_from(number: Int, recipe: Recipe) -> Level {
  Recipe { title, story, children, smallest, wishes, pocket, watched, .. } = recipe
  rhyme = recipe.rhyme.rhyme()
  setup = Setup { children, words: rhyme.words().size, smallest, wishes, pocket, watched }
  puzzle = solver.puzzle_from(setup) else panic("a level can't be won, or can be won honestly")
  Level(:playtime(number), title, story, rhyme, puzzle)
}

pub const all: List<Level> =
  List.filled_by(recipes.size, index => made_from(index + 1, recipes[index]))

pub fn numbered(number: Int) -> Level? {
  claim if result is some(level) { level.id == :playtime(number) }
  claim (result is none) == every level in all { level.id != :playtime(number) }

  all.first_where(level => level.id == :playtime(number))
}

const recipes: List<Recipe> = [
  Recipe {
    title: "One little um",
    story: "Dot is the smallest, so Dot does the counting, and she has firm ideas about the teams. "
      + "The chart shows how an honest count would go. One extra word in the right verse would "
      + "put it right.",
    rhyme: :ip_dip,
    children: 6,
    smallest: 5,
    wishes: [:friends([2, 4])],
    pocket: Pocket { extra: 1 },
  },
  Recipe {
    title: "Didn’t see you there",
    story: "Dot is very short, and can’t be expected to notice everybody. A child she skips "
      + "stays skipped for the rest of that verse.",
    rhyme: :each_peach,
    children: 6,
    smallest: 5,
    wishes: [:friends([3, 4])],
    pocket: Pocket { skip: 1 },
  },
  Recipe {
    title: "The other way round",
    story: "Nobody ever said which way a count has to go. Once Dot turns round, she stays turned "
      + "round.",
    rhyme: :red_white,
    children: 6,
    smallest: 4,
    wishes: [:friends([1, 2]), :friends([0, 3])],
    pocket: Pocket { reverse: 1 },
  },
  Recipe {
    title: "Not speaking",
    story: "There has been a quarrel over a biscuit, and two children must be kept apart. It "
      + "will take two extra words.",
    rhyme: :blue_ship,
    children: 7,
    smallest: 4,
    wishes: [:friends([2, 6]), :rivals(0, 5)],
    pocket: Pocket { extra: 2 },
  },
  Recipe {
    title: "A pocketful",
    story: "Two different cheats today. Never both in one verse, or somebody would notice.",
    rhyme: :spells_out,
    children: 6,
    smallest: 3,
    wishes: [:friends([0, 4]), :friends([1, 5])],
    pocket: Pocket { extra: 1, skip: 1 },
  },
  Recipe {
    title: "Miss Finch looks up",
    story: "Miss Finch is on playground duty. In a verse that she’s watching, Dot counts like an "
      + "angel.",
    rhyme: :ibble,
    children: 7,
    smallest: 2,
    wishes: [:friends([0, 6]), :friends([1, 4])],
    pocket: Pocket { extra: 1, reverse: 1 },
    watched: [5],
  },
  Recipe {
    title: "Firm ideas",
    story: "Dot has thought about the teams all through spelling, and has a place for every "
      + "single child.",
    rhyme: :sky_blue,
    children: 7,
    smallest: 2,
    wishes: [:friends([3, 5]), :friends([0, 1]), :rivals(4, 6)],
    pocket: Pocket { skip: 1, reverse: 1 },
    watched: [1],
  },
  Recipe {
    title: "There and back again",
    story: "A short rhyme, three pairs of best friends and a rather dizzy finger.",
    rhyme: :pig_snout,
    children: 8,
    smallest: 1,
    wishes: [:friends([3, 7]), :friends([2, 4]), :friends([0, 5])],
    pocket: Pocket { reverse: 2 },
    watched: [6],
  },
  Recipe {
    title: "Three’s company",
    story: "Three of them have started a club, and a club can’t be split up.",
    rhyme: :ibble,
    children: 8,
    smallest: 7,
    wishes: [:friends([0, 4, 6]), :friends([1, 5]), :rivals(2, 3)],
    pocket: Pocket { extra: 1, skip: 2 },
    watched: [3],
  },
  Recipe {
    title: "Before the bell",
    story: "Miss Finch always comes over near the end, so the mischief has to be done early.",
    rhyme: :each_peach,
    children: 8,
    smallest: 7,
    wishes: [:friends([1, 3]), :friends([0, 6]), :rivals(2, 5)],
    pocket: Pocket { extra: 1, skip: 1, reverse: 1 },
    watched: [5, 6],
  },
  Recipe {
    title: "Two secret clubs",
    story: "Now there are two clubs, and the whole class has come out to play.",
    rhyme: :acka_backa,
    children: 9,
    smallest: 1,
    wishes: [:friends([2, 5, 8]), :friends([0, 4, 7]), :rivals(3, 6)],
    pocket: Pocket { extra: 1, skip: 1, reverse: 1 },
    watched: [0, 4],
  },
  Recipe {
    title: "The last day of term",
    story: "Nine children, four cheats and one last chance to be captain before the holidays.",
    rhyme: :sky_blue,
    children: 9,
    smallest: 4,
    wishes: [:friends([3, 5, 6]), :friends([0, 1, 2]), :rivals(7, 8)],
    pocket: Pocket { extra: 2, skip: 1, reverse: 1 },
    watched: [2, 7],
  },
]
