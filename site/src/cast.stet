// The children's names and looks, and which of them stands where.
import ./puzzle { Setup, Wish }

pub type Hair = bunches | bob | crop | puff | quiff | plaits | cap | bun | mop

pub table Child | title: Str | hair: Hair | hair_color: Literal | skin: Literal {
  ada           | "Ada"      | :bob       | "#2d2330"           | "#f3cfae"
  ben           | "Ben"      | :crop      | "#241a17"           | "#96603c"
  cleo          | "Cleo"     | :puff      | "#38221a"           | "#b3764a"
  eli           | "Eli"      | :quiff     | "#e3b34a"           | "#fbdcc4"
  fay           | "Fay"      | :plaits    | "#7a4526"           | "#f6cdb0"
  gus           | "Gus"      | :cap       | "#3b6f8f"           | "#dda478"
  hana          | "Hana"     | :bun       | "#1f1c26"           | "#eec398"
  ivo           | "Ivo"      | :mop       | "#5a3a22"           | "#c98c5c"
  dot           | "Dot"      | :bunches   | "#d9582b"           | "#fcd9bf"
}

// The smallest child is drawn as Dot, and the others fill the rest in alphabetical order.
pub fn child_at(setup: Setup, seat: Int) -> Child {
  if seat == setup.smallest { return :dot }
  Child.all[if seat < setup.smallest { seat } else { seat - 1 }]
}

// The names in a playtime or a surprise, by seat.
pub fn usual_names(setup: Setup) -> List<Text> {
  List.filled_by(setup.children, seat => Text(child_at(setup, seat).title))
}

// The children in a wish wear the same color and the same badge.
pub type Badge = heart | star | flower | gem | bolt | thorn | tear | wall | crown | plain

const friendship_badges: List<Badge> = [:heart, :star, :flower, :gem]
const rivalry_badges: List<Badge> = [:bolt, :thorn, :tear, :wall]

pub fn badge_of_wish(setup: Setup, index: Int) -> Badge {
  friendships = setup.wishes[..index].count(wish => wish is :friends(_))
  if setup.wishes[index] is :friends(_) {
    friendship_badges[friendships]
  } else {
    rivalry_badges[index - friendships]
  }
}

pub proof fn each_wish_has_its_own_badge(setup: Setup, earlier: Int, later: Int) {
  require 0 <= earlier < later < setup.wishes.size <= 4
  claim badge_of_wish(setup, earlier) != badge_of_wish(setup, later)
}

pub fn badge_at(setup: Setup, seat: Int) -> Badge {
  if seat == setup.smallest { return :crown }
  index = setup.wishes.find_where(wish => wish.seats().has(seat)) else return :plain
  badge_of_wish(setup, index)
}
