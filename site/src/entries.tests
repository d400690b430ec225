import ./samples { awkward, crowd, renamed, street }

fn bad_field(entries: Entries) -> Field? { entries.tidied().first_bad_field() }

fn with_wish(bond: Bond, seats: List<Int>) -> Entries {
  Entries { ..crowd, wishes: [Group { bond: :friends, seats: [0, 1] }, Group { bond, seats }] }
}

expect bad_field(each(street, awkward, crowd)) is none

test "a title has 1 to 40 characters" {
  expect bad_field(Entries { ..street, title: each("A", "é".repeat(40)) }) is none
  expect bad_field(Entries { ..street, title: each("", "  ", "a".repeat(41), "a\nb") }) == :title
}

test "a name has 1 to 10 characters as a reader counts them, once outer spaces are dropped" {
  family = "👨\u{200d}👩\u{200d}👧"
  for name in [
    "T",
    "  Wilhelmina\u{3000}",
    "小".repeat(10),
    "e\u{308}".repeat(10),
    family.repeat(10),
  ] {
    expect bad_field(renamed(street, "Tom", name)) is none
  }

  for name in ["", "   ", "\u{a0}", "Bartholomew", "小".repeat(11), "To\nm"] {
    expect bad_field(renamed(street, "Tom", name)) == :name(5)
  }
}

test "no two names are the same but for capitals, though an accent tells them apart" {
  expect bad_field(renamed(street, "Tom", each(" mia ", "ZOË", "Zoe\u{308}"))) == :name(5)
  expect bad_field(renamed(street, "Tom", "Zoe")) is none
}

test "a circle has 4 to 9 children, and one of them is the smallest" {
  expect bad_field(Entries { ..awkward, names: awkward.names[..3] }) == :children
  expect bad_field(Entries { ..crowd, names: crowd.names + ["Ten"] }) == :children
  expect bad_field(Entries { ..street, smallest: each(none, some(-1), some(6)) }) == :children
}

test "a rhyme has 3 to 16 words of up to 10 characters" {
  for rhyme in [" Ip  dip\u{3000}sky ", "abcdefghij ".repeat(16)] {
    expect bad_field(Entries { ..street, rhyme }) is none
  }

  for rhyme in ["", "Ip dip", "Ip  dip ", "dip ".repeat(17), "Ip dip abcdefghijk"] {
    expect bad_field(Entries { ..street, rhyme }) == :rhyme
  }
}

test "a wish is for 2 to 4 friends or 2 rivals, who aren't the smallest or in another" {
  expect bad_field(with_wish(:friends, [2, 3, 5, 8])) is none
  for seats in [[2][..], [2, 3, 5, 6, 7], [2, 2], [2, 9], [-1, 2], [2, 4], [1, 2]] {
    expect bad_field(with_wish(:friends, seats)) == :wish(1)
  }

  expect bad_field(with_wish(:rivals, [2, 3, 5])) == :wish(1)
  expect bad_field(Entries { ..crowd, wishes: crowd.wishes + [crowd.wishes[0]] }) == :wishes
}

test "only verses that are said can be watched, and some trick is needed" {
  expect bad_field(Entries { ..street, watched: [4, 0] }) is none
  expect bad_field(Entries { ..street, watched: [0, each(-1, 0, 5)] }) == :watched
  expect bad_field(Entries { ..street, tricks: [] }) == :tricks
}

test "stray spaces and the order of ticks don't make another puzzle" {
  untidy = Entries {
    ..renamed(street, "Tom", " Tom "),
    title: "Our street ",
    rhyme: " Eeny meeny  miny moe catch a tiger",
    wishes: [Group { bond: :friends, seats: [2, 0] }, Group { bond: :rivals, seats: [5, 1] }],
    watched: [3, 2],
    tricks: [:reverse, :extra, :skip],
  }

  expect untidy.tidied() == Entries { ..street, watched: [2, 3] }
}

// An address holds tidied entries, and they're tidied again when it's opened.
test "tidying twice changes nothing more" (entries: Entries) {
  expect entries.tidied().tidied() == entries.tidied()
}

test "a code is the one that it has always been" {
  expect Entries { ..street, watched: [4] }.code()
    == "eyJ0aXRsZSI6Ik91ciBzdHJlZXQiLCJuYW1lcyI6WyJNaWEiLCJOb2FoIiwiWm_DqyIsIlNhbSIsIlByaXlhIi"
      + "wiVG9tIl0sInNtYWxsZXN0IjozLCJyaHltZSI6IkVlbnkgbWVlbnkgbWlueSBtb2UgY2F0Y2ggYSB0aWdlciIs"
      + "Indpc2hlcyI6W3siYm9uZCI6ImZyaWVuZHMiLCJzZWF0cyI6WzAsMl19LHsiYm9uZCI6InJpdmFscyIsInNlYX"
      + "RzIjpbMSw1XX1dLCJ3YXRjaGVkIjpbNF0sInRyaWNrcyI6WyJleHRyYSIsInNraXAiLCJyZXZlcnNlIl19"
}

fn without(entries: Entries, seat: Int) -> Entries {
  var fewer = copy entries
  fewer.remove_child(seat)
  fewer
}

test "removing a child drops a wish that's left with one, and a watched verse that's gone" {
  expect without(Entries { ..street, watched: [3, 4] }, 5)
    == Entries { ..street, names: street.names[..5], wishes: street.wishes[..1], watched: [3] }
}

// Each wish as the names of its children.
fn wished_for(entries: Entries) -> List<List<Text>> {
  entries.wishes.map(wish => wish.seats.map(seat => entries.names[seat]))
}

test "whoever is removed, the others keep their wishes, and the smallest is who it was" {
  before = Entries {
    ..crowd,
    wishes: [Group { bond: :friends, seats: [0, 3, 8] }, Group { bond: :rivals, seats: [1, 5] }],
  }

  for seat, name in before.names {
    after = without(before, seat)
    expect after.names == before.names.filter(other => other != name)
    expect after.smallest.map(at => after.names[at])
      == (if name == "Isabella" { none } else { some("Isabella") })
    expect wished_for(after)
      == wished_for(before)
        .map(names => names.filter(other => other != name))
        .filter(names => names.size > 1)
  }
}
