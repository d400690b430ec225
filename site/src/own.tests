// Playing an own puzzle that was reached by its address.
import codec
import json
import test_tabs { BoundingBox, css, open_tab, wait }
import ./entries { Bond, Entries, Group }
import ./helpers {
  advice, caption, follow_hint, is_won, link_to, mark, open_after_winning, outs, pocket,
  says_link_is_broken, title, win_our_street, word,
}
import ./samples { awkward, crowd, renamed, street, widest }

with test_tabs

test "an own puzzle is played with its own names, rhyme and pocket" {
  tab = open_tab(link_to(street))
  expect title(tab) == "Our street" and pocket(tab) == "Extra word 1 left, Skip a child 1 left"
  expect outs(tab) == "Mia Zoë Tom Noah Sam Priya" and tab.texts(css(".wishes h3")) == ["Sam wants"]
  expect tab.texts(css(".wish b"))
    == ["Mia and Zoë together", "Noah and Tom apart", "To be left as captain"]
  expect tab.texts(css(".kid")) == street.names and not tab.screen().contains("Dot")
  win_our_street(tab)
  expect outs(tab) == "Mia Priya Zoë Tom Noah Sam" and tab.texts(css("#verse-4-extra")) == ["um"]
  expect advice(tab).starts_with("Rigged! Sam is captain")
  tab.click("Undo")
  expect pocket(tab) == "Extra word 1 left, Skip a child 0 left"
  expect tab.attribute(css(".pocket"), "aria-label") == "Sam’s cheats"
  tab.click("How to play")
  expect tab.screen().contains("Sam says a rhyme") and not tab.screen().contains("Dot")
}

test "following the hints by the keys wins an own puzzle" {
  tab = open_tab(link_to(street))
  for _ in 0..2 { follow_hint(tab) }
  expect is_won(tab)
}

test "an own puzzle is counted out, and has its idle cheats" {
  tab = open_tab(link_to(street))
  tab.click("Turn sound off")
  tab.click("Count it out")
  wait(800ms)
  expect caption(tab) == "Verse 1: “Eeny” lands on Mia."
  wait(30s)
  expect caption(tab) == "Priya is the last one standing, and is captain."

  // Only Sam and Priya are left, and Sam would have gone out anyway.
  mark(tab, :skip, 5, 1)
  expect advice(tab) == "The skip in verse 5 changes nobody’s fate."
}

test "three extra words win if they're the only trick" {
  tab = open_tab(link_to(Entries { ..street, tricks: [:extra] }))
  expect pocket(tab) == "Extra word 3 left"
  for verse in [1, 2, 4] { tab.click(word(verse, 0)) }
  expect is_won(tab)
}

test "any text is shown as it was typed" {
  tab = open_tab(link_to(awkward))
  expect title(tab) == awkward.title and tab.texts(css(".head")) == awkward.names
  expect tab.texts(css("#verse-1 .word")) == ["Ça,", "c’est", "toi!"]
  expect pocket(tab) == "Turn round 1 left"
  tab.click(word(1, 1))
  expect advice(tab).starts_with("Rigged! 小明 is captain")
}

test "an address that's edited by hand leads to the usual one, and can't choose its pocket" {
  edited = json.encode(Entries {
    ..street,
    title: " Our street",
    tricks: [:skip, :reverse, :extra],
  }).replace(`"title"`, `"pocket": {"extra": 9}, "title"`)

  tab = open_tab("/?own#{codec.base64_url(edited)}")
  expect tab.address() == link_to(street)
    and pocket(tab) == "Extra word 1 left, Skip a child 1 left"
}

test "Back and Forward go between own puzzles and playtimes" {
  tab = open_tab(link_to(street))
  tab.click("2. Didn’t see you there")
  expect tab.address() == "/?playtime=2" and outs(tab) == "Ben Fay Eli Ada Dot Cleo"
  tab.back()
  expect title(tab) == "Our street"
  tab.forward()
  expect title(tab) == "Didn’t see you there"
}

test "four wishes have four badges, whichever kinds they are" {
  (bonds, badges) = each(
    ([Bond.friends, :friends, :rivals, :rivals], ["heart", "star", "bolt", "thorn"]),
    ([Bond.friends, :friends, :friends, :friends], ["heart", "star", "flower", "gem"]),
    ([Bond.rivals, :rivals, :rivals, :rivals], ["bolt", "thorn", "tear", "wall"]),
  )
  wishes = List.filled_by(4, index => Group { ..crowd.wishes[index], bond: bonds[index] })
  tab = open_tab(link_to(Entries { ..crowd, wishes }))
  for index, badge in badges {
    expect tab.texts(css(".head:has(.wears-{badge})"))
      == wishes[index].seats.map(seat => crowd.names[seat])
  }
}

test "one skip wins the largest puzzle" {
  tab = open_tab(link_to(crowd))
  expect pocket(tab) == "Skip a child 1 left"
  tab.click(word(4, 0))
  expect is_won(tab)
}

fn expect_apart(boxes: [BoundingBox]) {
  for index, box in boxes { expect not boxes[..index].any(other => other.overlaps(box)) }
}

test "long names and words never overlap or widen the page" {
  set_time_limit(120s)
  tab = open_tab(link_to(each(crowd, widest("W"), widest("😀"))))
  tab.set_reduced_motion(true)
  for has_won in [false, true] {
    if has_won { tab.click(word(4, 0)) }
    for width in [320, 641, 1009] {
      tab.resize(width, 800)
      wait(1s)
      expect not tab.overflows_horizontally(css("html"))
      expect_apart(tab.bounding_boxes(css(".head span")))
      expect_apart(tab.bounding_boxes(css(".head .backdrop")))
      expect_apart(tab.bounding_boxes(css(".verse :is(.said, .outcome b)")))
      expect_apart(tab.bounding_boxes(css(".yard :is(.name, .spoken)")))
      expect not tab.overflows_horizontally(css(".outcome, .advice, .caption, .wish, .story"))
    }
  }

  tab.resize(320, 800)
  tab.click("Make your own")
  expect not tab.overflows_horizontally(css(".maker"))
}

test "the playtimes' own names and words are never cut short" {
  tab = open_tab("/?{each("playtime=12", "playtime=10", "playtime=9", "surprise=4")}")
  for width in [320, 641, 1009] {
    tab.resize(width, 800)
    expect not tab.overflows_horizontally(
      css(".head span, .said, .outcome b, .yard .name, .yard .spoken")
    )
  }
}

test "a name that reads from right to left keeps its place in a sentence" {
  tab = open_tab(link_to(renamed(street, "Mia", "שרה")))
  expect tab.texts(css(".wish b"))[0] == "\u{2068}שרה\u{2069} and Zoë together"
  expect tab.texts(css(".head"))[0] == "שרה"
}

test "U+FEFF is dropped at the ends of a title or a name, and splits a rhyme" {
  tab = open_tab(link_to(Entries {
    ..renamed(street, "Mia", "\u{feff}Mia\u{feff}"),
    title: "\u{feff}Our\u{feff}street\u{feff}",
    rhyme: street.rhyme.replace("tiger", "ti\u{feff}ger"),
  }))

  expect tab.texts(css("#verse-1 .word"))
    == ["Eeny", "meeny", "miny", "moe", "catch", "a", "ti", "ger"]
  expect tab.address() == link_to(Entries {
    ..street,
    title: "Our\u{feff}street",
    rhyme: "Eeny meeny miny moe catch a ti ger",
  })
}

test "an own puzzle's address gets the maker's checks" {
  link = link_to(street)
  for address in [
    Text(link[..link.size - 4]),
    link_to(renamed(street, "Tom", "MIA")),
    link_to(Entries { ..street, names: List.filled_by(5000, seat => "{seat}") }),
    link_to(Entries { ..street, smallest: 6 }),
    link_to(Entries { ..street, wishes: [Group { bond: :rivals, seats: [1] }] }),
    link_to(Entries { ..street, watched: [0, 1] }),
    link_to(Entries { ..street, smallest: 4, wishes: [] }),
  ] {
    tab = open_after_winning(1, address)
    expect title(tab) == "Didn’t see you there" and says_link_is_broken(tab)
  }
}
