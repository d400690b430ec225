// What a player enters to make a puzzle of their own, and what can be wrong with it.
import codec
import json { Json }
import unicode
import ./puzzle { Pocket, Setup, Wish }
import ./readable { Flaw, comparable, gravest_flaw, is_readable_in }
import ./rhymes { Rhyme }
import ./verse { Trick }

pub const fewest_children = 4
pub const most_children = 9
pub const most_wishes = 4

pub type Bond = friends | rivals

// A wish as it's entered, which may have too many children or too few.
pub data Group { bond: Bond, seats: List<Int> }

pub fn Group.of(wish: Wish) -> Group {
  Group { bond: if wish is :friends(_) { :friends } else { :rivals }, seats: wish.seats() }
}

fn Group.wish(self) -> Wish {
  match @bond {
    :friends => :friends(@seats)
    :rivals => :rivals(@seats[0], @seats[1])
  }
}

// Shared addresses and saves hold this as JSON, so it has to go on being written just as it is.
pub data Entries {
  title: Text,
  names: List<Text>,
  smallest: Int?,
  rhyme: Text,
  wishes: List<Group>,
  watched: List<Int>,
  tricks: List<Trick>,
}

pub Entries is Json { is_saved = true }

// Drops what doesn't make it another puzzle: stray spaces, and the order of the ticks in a list.
pub fn Entries.tidied(self) -> Entries {
  Entries {
    title: unicode.trim(@title),
    names: @names.map(name => Text(unicode.trim(name))),
    smallest: @smallest,
    rhyme: unicode.words(@rhyme).join(" "),
    wishes: @wishes.map(wish => Group { bond: wish.bond, seats: wish.seats.sorted() }),
    watched: @watched.sorted(),
    tricks: Trick.all.filter(trick => @tricks.has(trick)),
  }
}

// Those who stood after the child move up a seat, and the count has a verse fewer.
pub fn Entries.remove_child(edit self, seat: Int) {
  @names.remove(seat)
  @smallest = if @smallest is some(smallest) { seat_without(seat, smallest) } else { none }
  @wishes.retain(wish => not wish.seats.has(seat) or wish.seats.size > 2)
  for edit wish in @wishes {
    wish.seats = wish.seats.filter_map(other => seat_without(seat, other))
  }

  verses = @names.size - 1
  @watched.retain(verse => verse < verses)
}

fn seat_without(removed: Int, seat: Int) -> Int? {
  if seat < removed { seat } else if seat > removed { seat - 1 } else { none }
}

pub fn Entries.own_rhyme(self) -> Rhyme { Rhyme { text: @rhyme, filler: "um" } }

// Its pocket is empty, since that's still to be worked out.
pub fn Entries.setup(self) -> Setup {
  proved require @follow_the_rules()
  claim result.makes_sense()
  claim result.children == @names.size and result.words == @own_rhyme().words().size
  claim result.smallest == @smallest and result.watched == @watched
  claim result.wishes.size == @wishes.size and every index, wish in result.wishes {
    wish.seats() == @wishes[index].seats
      and (wish is :friends(_)) == (@wishes[index].bond == :friends)
  }

  Setup {
    children: @names.size,
    words: @own_rhyme().words().size,
    smallest: @smallest else never,
    wishes: @wishes.map(group => group.wish()),
    pocket: Pocket {},
    watched: @watched,
  }
}

// The entries in letters, digits, "-" and "_", which nothing that passes a link on will alter.
pub fn Entries.code(self) -> Text {
  claim Entries.from_code(result) == self

  codec.base64_url(json.encode(self))
}

pub fn Entries.from_code(code: Str) -> Entries? {
  bytes = try codec.from_base64_exact(code, codec.base64_url_safe)
  json.try_decode<Entries>(try bytes.utf8())
}

// A place in the maker where a problem is pointed out.
pub type Field = title | children | name(Int) | rhyme | wishes | wish(Int) | watched | tricks

// The length of a list is checked before its items, since an address could hold any number.
pub fn Entries.first_bad_field(self) -> Field? {
  claim (result is none) == @follow_the_rules()

  @first_bad_of([:title, :children])
    else @first_bad_of(List.filled_by(@names.size, seat => Field.name(seat)))
    else @first_bad_of([:rhyme, :wishes])
    else @first_bad_of(List.filled_by(@wishes.size, index => Field.wish(index)))
    else @first_bad_of([:watched, :tricks])
}

fn Entries.first_bad_of(self, fields: [Field]) -> Field? {
  fields.first_where(field => @problem_at(field) is not none)
}

// The entries should have been tidied.
pub fn Entries.problem_at(self, field: Field) -> Str? {
  match field {
    :title if gravest_flaw(@title, 40) is some(flaw) => problem_with_text(field, flaw)
    :children if not (fewest_children <= @names.size <= most_children) =>
      "A circle has 4 to 9 children."
    :children if not (@smallest is some(seat) and @has_seat(seat)) => "Choose the smallest child."
    :name(seat) if gravest_flaw(@names[seat], 10) is some(flaw) => problem_with_text(field, flaw)
    :name(seat) if is_among(@names[seat], @names[..seat]) => "Another child has this name."
    :rhyme => @problem_with_rhyme()
    :wishes if @wishes.size > most_wishes => "There can be up to four wishes."
    :wish(index) => @problem_with_wish(index)
    :watched if not @watched.all(verse => 0 <= verse < @names.size - 1) or has_repeats(@watched) =>
      "Miss Finch can only watch the verses that there are."
    :tricks if @tricks.is_empty() => "Choose at least one trick."
    else => none
  }
}

table problem_with_text(field: Field, flaw: Flaw) -> Str {
  _        | :huge_character => "A character has too many accents or joined parts."
  :title   | _               => "A title has 1 to 40 characters."
  :name(_) | _               => "A name has 1 to 10 characters."
  _        | :invisible      => "A word can’t be invisible."
  _        | _               => "A word has up to 10 characters."
}

// The gravest flaw is pointed out, whichever word has it.
fn Entries.problem_with_rhyme(self) -> Str? {
  words = @own_rhyme().words()
  if not (3 <= words.size <= 16) { return "A rhyme has 3 to 16 words." }
  flaws = words.filter_map(word => gravest_flaw(word, 10))
  problem_with_text(:rhyme, try flaws.min_by(flaw => Int(flaw)))
}

fn Entries.problem_with_wish(self, index: Int) -> Str? {
  Group { bond, seats } = @wishes[index]
  if bond == :friends and not (2 <= seats.size <= 4) { return "Choose 2 to 4 friends." }
  if bond == :rivals and seats.size != 2 { return "Choose 2 rivals." }
  if not seats.all(seat => @has_seat(seat)) or has_repeats(seats) {
    return "Choose different children from the circle."
  }

  if seats.any(seat => @smallest == seat) { return "The smallest child can’t be in a wish." }
  if @wishes[..index].any(other => seats.any(seat => other.seats.has(seat))) {
    return "A child can’t be in two wishes."
  }

  none
}

fn Entries.has_seat(self, seat: Int) -> Bool { 0 <= seat < @names.size }

fn has_repeats(numbers: [Int]) -> Bool {
  any later in 0..numbers.size { numbers[..later].has(numbers[later]) }
}

fn is_among(name: Str, others: [Text]) -> Bool {
  wanted = comparable(name)
  others.any(other => comparable(other) == wanted)
}

// The maker's rules as README.md gives them, apart from the code that points out what's wrong.
pub spec fn Entries.follow_the_rules(self) -> Bool {
  children = @names.size
  words = @own_rhyme().words()
  smallest = @smallest else return false
  is_readable_in(40, @title)
    and 4 <= children <= 9
    and 0 <= smallest < children
    and (every later, name in @names {
      is_readable_in(10, name)
        and every other in @names[..later] { comparable(other) != comparable(name) }
    })
    and 3 <= words.size <= 16
    and (every word in words { is_readable_in(10, word) })
    and @wishes.size <= 4
    and (every later, wish in @wishes {
      2 <= wish.seats.size <= (if wish.bond == :friends { 4 } else { 2 })
        and are_different_and_below(children, wish.seats)
        and not wish.seats.has(smallest)
        and every other in @wishes[..later] {
          every seat in wish.seats { not other.seats.has(seat) }
        }
    })
    and are_different_and_below(children - 1, @watched)
    and @tricks.size >= 1
}

spec fn are_different_and_below(limit: Int, numbers: [Int]) -> Bool {
  every later, number in numbers { 0 <= number < limit and not numbers[..later].has(number) }
}
