import test_tabs { BrowserTab, css, in_row, open_tab, role }
import unicode
import ./helpers {
  advice, enter, is_won, link_to, make, mark, outs, pocket, says_link_is_broken, title,
  win_our_street, word,
}
import ./samples { accented, awkward, crowd, renamed, street, twins }

with test_tabs

fn problems(tab: BrowserTab) -> List<Text> { tab.texts(css(".problem")) }

// All that the maker holds, a part at a time.
fn entered(tab: BrowserTab) -> List<Text> {
  names = List.filled_by(tab.count(css(".child")), seat => {
    crown = if tab.is_checked("Child {seat + 1} is the smallest") { "*" } else { "" }
    tab.value("Name {seat + 1}") + crown
  })

  wishes = List.filled_by(
    tab.count(css(".group")),
    index => "{tab.value("Kind of wish {index + 1}")}: {ticked_in(tab, "wish-{index + 1}")}",
  )
  [tab.value("Title"), names.join(" "), tab.value("Rhyme")]
    + wishes
    + [ticked_in(tab, "watched"), ticked_in(tab, "tricks")]
}

fn ticked_in(tab: BrowserTab, part: Str) -> Text {
  tab.texts(css("#maker-{part} label:has(:checked)")).join(", ")
}

test "Our street is made, and won" {
  tab = open_tab("/")
  make(tab, street)
  expect not tab.is_visible(css(".maker")) and tab.address() == link_to(street)
  expect pocket(tab) == "Extra word 1 left, Skip a child 1 left"
    and outs(tab) == "Mia Zoë Tom Noah Sam Priya"
  win_our_street(tab)
  expect advice(tab).starts_with("Rigged! Sam")
}

test "the maker is filled in from a playtime, which stays as it was" {
  tab = open_tab("/?playtime=12")
  tab.click("Make your own")
  expect entered(tab) == [
    "The last day of term",
    "Ada Ben Cleo Eli Dot* Fay Gus Hana Ivo",
    "One two sky blue all out but you",
    "friends: Eli, Fay, Gus",
    "friends: Ada, Ben, Cleo",
    "rivals: Hana, Ivo",
    "Verse 3, Verse 8",
    "Extra word, Skip a child, Turn round",
  ]
  expect tab.is_disabled("Add a child")
  tab.click("Play it")
  expect pocket(tab) == "Extra word 1 left, Turn round 2 left"
  mark(tab, :reverse, 1, 0)
  mark(tab, :reverse, 4, 2)
  mark(tab, :extra, 7, 0)
  expect is_won(tab) and tab.count(css(".solved")) == 0
  tab.click("12. The last day of term")
  expect pocket(tab) == "Extra word 2 left, Skip a child 1 left, Turn round 1 left"
}

test "the pocket is of the tricks that are ticked, and the maker remembers which those were" {
  tab = open_tab("/")
  make(tab, Entries { ..street, tricks: [:skip, :reverse] })
  expect pocket(tab) == "Skip a child 2 left"
  tab.click("Make your own")
  expect ticked_in(tab, "tricks") == "Skip a child, Turn round"
}

test "a refusal keeps the entries, and goes when they change" {
  (entries, refusal) = each(
    (Entries { ..street, watched: [0, 1] }, "No four cheats can do that."),
    (
      Entries { ..street, smallest: 4, wishes: [friends([0, 5])] },
      "An honest count already does that.",
    ),
    (
      Entries { ..crowd, wishes: [friends([0, 1, 2]), friends([3, 5, 6]), friends([7, 8])] },
      "No four cheats can do that.",
    ),
  )
  tab = open_tab("/")
  enter(tab, entries)
  before = entered(tab)
  tab.click("Play it")
  expect problems(tab) == [refusal] and entered(tab) == before and tab.address() == "/?playtime=1"
  tab.click("Verse 4")
  expect problems(tab).is_empty()
}

fn friends(seats: List<Int>) -> Group { Group { bond: :friends, seats } }

test "a bad text is pointed out where it is, until it's mended" {
  (field, text, problem) = each(
    ("Name 6", " mia ", "Another child has this name."),
    ("Name 6", "Bartholomew", "A name has 1 to 10 characters."),
    ("Name 2", "   ", "A name has 1 to 10 characters."),
    ("Name 2", "\u{200b}", "A name has 1 to 10 characters."),
    ("Name 2", "Mia\u{200b}", "Another child has this name."),
    ("Name 2", accented(33), "A character has too many accents or joined parts."),
    ("Title", "\u{200b} \u{200b}", "A title has 1 to 40 characters."),
    ("Rhyme", "Ip dip \u{200b}", "A word can’t be invisible."),
    ("Rhyme", "Ip dip", "A rhyme has 3 to 16 words."),
    ("Rhyme", "a b c d e f g h i j k l m n o p q", "A rhyme has 3 to 16 words."),
    ("Title", "", "A title has 1 to 40 characters."),
  )
  tab = open_tab(link_to(street))
  tab.click("Make your own")
  good = tab.value(field)
  tab.type(field, text)
  expect problems(tab).is_empty()
  tab.click("Play it")
  expect problems(tab) == [problem] and tab.address() == link_to(street)
  expect tab.is_focused(field)
    and tab.attribute(field, "aria-invalid") == "true"
    and tab.value(field) == text
  expect tab.texts(css("#{tab.attribute(field, "aria-describedby") else ""}")) == [problem]
  tab.type(field, good)
  expect problems(tab).is_empty()
}

test "bad ticks are pointed out where they are" {
  tab = open_tab(link_to(street))
  tab.click("Make your own")
  for trick in Trick.all { tab.click(role(:checkbox, trick_title(trick))) }
  tab.click(in_row("Wish 1", "Sam"))
  tab.click(in_row("Wish 2", "Priya"))
  tab.click("Play it")
  expect ["wish-1", "wish-2", "tricks"].flat_map(part => tab.texts(css("#maker-{part} > .problem")))
    == ["The smallest child can’t be in a wish.", "Choose 2 rivals.", "Choose at least one trick."]
  expect tab.is_focused(css("#maker-wish-1")) and tab.address() == link_to(street)
}

test "removing Tom drops the rivals' wish, and removing the smallest asks for another" {
  tab = open_tab(link_to(street))
  tab.click("Make your own")
  tab.click("Remove child 6")
  expect entered(tab)[1..5] == ["Mia Noah Zoë Sam* Priya", street.rhyme, "friends: Mia, Zoë", ""]
  tab.click("Remove child 4")
  expect entered(tab)[1] == "Mia Noah Zoë Priya" and tab.is_disabled("Remove child 1")
  tab.click("Play it")
  expect problems(tab) == ["Choose the smallest child."]
}

test "any text can be entered, and so can the largest puzzle" {
  entries = each(awkward, crowd)
  tab = open_tab("/")
  make(tab, entries)
  expect tab.address() == link_to(entries) and tab.texts(css(".head")) == entries.names
}

test "leaving the maker changes nothing, and nor do the page's keys while it's open" {
  tab = open_tab("/?playtime=4")
  tab.click(word(1, 0))
  (screen, save) = (outs(tab), tab.stored(:local, "progress"))
  tab.click("Make your own")
  tab.type("Title", "Another")
  tab.click("Remove child 1")
  for key in ["ctrl+z", "h", "c"] { tab.press(key) }
  is_canceled = each(true, false)
  if is_canceled { tab.click("Cancel") } else { tab.press("escape") }
  expect title(tab) == "Not speaking" and outs(tab) == screen and tab.address() == "/?playtime=4"
  expect tab.stored(:local, "progress") == save and tab.count(css(".hinted")) == 0
  expect tab.is_enabled("Undo") and tab.is_visible("Count it out")
  tab.click("Make your own")
  if is_canceled {
    expect entered(tab)[..2] == ["Not speaking", "Ada Ben Cleo Eli Dot* Fay Gus"]
  } else {
    expect entered(tab)[..2] == ["Another", "Ben Cleo Eli Dot* Fay Gus"]
  }
}

test "Escape keeps a draft, on any puzzle, until Cancel" {
  tab = open_tab("/?playtime=1")
  before = tab.screen()
  tab.click("Make your own")
  tab.type("Title", "Our street")
  tab.type("Name 1", "Mia")
  tab.press("escape")
  expect tab.screen() == before
  tab.click("5. A pocketful")
  tab.click("Make your own")
  expect tab.value("Title") == "Our street" and tab.value("Name 1") == "Mia"
  tab.click("Cancel")
  tab.click("Make your own")
  expect tab.value("Title") == "A pocketful"
  tab.press("escape")
  tab.click("1. One little um")
  tab.click("Make your own")
  expect tab.value("Title") == "One little um"
}

test "picking a listed puzzle keeps a draft, until a reload" {
  tab = open_tab("/")
  make(tab, street)
  tab.click("1. One little um")
  tab.click("Make your own")
  expect tab.value("Title") == "One little um"
  tab.type("Title", "Next door")
  tab.click(role(:link, "Our street"))
  expect title(tab) == "Our street"
  tab.click("Make your own")
  expect tab.value("Title") == "Next door"
  tab.reload()
  tab.click("Make your own")
  expect tab.value("Title") == "Our street"
}

// Each kind of control that changes an entry, with the texts that are typed in it if it's a field.
const edits: List<(Text, List<Text>)> = [
  ("Title", ["Next door"]),
  ("Title", ["Our street "]),
  ("Title", ["Our stree", "Our street"]),
  ("Name 2", [""]),
  ("Rhyme", ["Ip dip"]),
  ("Kind of wish 1", ["rivals"]),
  ("Child 5 is the smallest", []),
  ("Add a child", []),
  ("Remove child 6", []),
  ("Add a wish", []),
  ("Remove wish 1", []),
  ("#maker-wish-1 label:first-child input", []),
  ("Verse 1", []),
  ("#maker-tricks label:first-child input", []),
]

// Each way out of the maker but Cancel and playing it, with some of what can be done meanwhile.
type Detour = another_puzzle | go_back | pick_listed | pick_for_new_tab | another_tab_saves

fn take_detour(tab: BrowserTab, detour: Detour) {
  match detour {
    :another_puzzle => {
      tab.press("escape")
      tab.click("1. One little um")
      tab.click(word(2, 0))
    }
    :go_back => {
      tab.back()
      tab.press("escape")
    }
    :pick_listed => tab.click(role(:link, "Our street"))
    :pick_for_new_tab => {
      tab.key_down("ctrl")
      tab.click(role(:link, "Our street"))
      tab.key_up("ctrl")
    }
    :another_tab_saves => {
      tab.press("escape")
      tab.store(:local, "progress", none)
    }
  }
}

test "whatever was changed, and however the maker was left, it opens as it was left" {
  set_time_limit(120s)
  (control, texts) = edits[each(0..edits.size)]
  tab = open_tab(link_to(street))
  tab.click("Make your own")
  if texts.is_empty() {
    tab.click(if control.starts_with("#") { css(control) } else { control })
  }

  for text in texts { tab.type(control, text) }
  as_left = entered(tab)
  for detour in Detour.all {
    take_detour(tab, detour)
    tab.click("Make your own")
    expect entered(tab) == as_left
  }
}

test "a draft outlasts a refusal, stays in its tab, and is gone once it's played" {
  tab = open_tab("/?playtime=1")
  make(tab, Entries { ..street, watched: [0, 1] })
  tab.press("escape")
  other = open_tab("/?playtime=1")
  other.click("Make your own")
  expect other.value("Title") == "One little um"
  tab.click("Make your own")
  expect tab.value("Title") == "Our street" and problems(tab) == ["No four cheats can do that."]
  tab.click("Verse 2")
  tab.click("Play it")
  tab.click("5. A pocketful")
  tab.click("Make your own")
  expect tab.value("Title") == "A pocketful"
}

test "two names that differ only in a run of spaces are one name" {
  tab = open_tab(link_to(twins))
  expect says_link_is_broken(tab)
  tab.visit(link_to(street))
  tab.click("Make your own")
  tab.type("Name 1", "Jo Al")
  tab.type("Name 2", "Jo  Al")
  tab.click("Play it")
  expect problems(tab) == ["Another child has this name."] and tab.is_focused("Name 2")
}

test "a name keeps its run of spaces or its joiners, and so the puzzle keeps its link" {
  name = each("Jo  Al", "👨\u{200d}👩\u{200d}👧\u{200d}👦")
  tab = open_tab(link_to(street))
  tab.click("Make your own")
  tab.type("Name 2", name)
  tab.click("Play it")
  expect tab.address() == link_to(renamed(street, "Noah", name))
}

// Some generated text, cut to the most characters that a field can have.
fn cut(text: Str, most: Int) -> Text { unicode.first_graphemes(text, most) }

test "whatever the text, an address opens just what was entered, unless the maker would refuse it" (
  title_text: Text,
  name: Text,
  last_word: Text,
) {
  set_time_limit(120s)
  entries = Entries {
    ..awkward,
    title: cut("A{title_text}", 40),
    names: awkward.names[..3] + [cut(name, 10)],
    rhyme: "Ip dip {cut(last_word, 10)}",
  }.tidied()

  is_made = {
    _ = Level.own(entries)
    true
  } catch _ {
    false
  }

  tab = open_tab(link_to(entries))
  expect tab.address() == (if is_made { link_to(entries) } else { "/?playtime=1" })
  if not is_made { return }
  tab.click("Make your own")
  expect ["Title", "Name 4", "Rhyme"].map(field => tab.value(field))
    == [entries.title, entries.names[3], entries.rhyme]
  tab.click("Play it")
  expect tab.address() == link_to(entries)
}

test "random steps in the maker break nothing" {
  set_time_limit(120s)
  tab = open_tab(link_to(street))
  tab.click("Make your own")
  tab.run_random_steps(80)
}

test "of a rhyme's problems, the gravest is pointed out, whichever word has it" {
  (rhyme, problem) = each(
    ("Ip dip abcdefghijk", "A word has up to 10 characters."),
    ("abcdefghijk dip \u{200b}", "A word can’t be invisible."),
    ("abcdefghijk \u{200b} {accented(33)}", "A character has too many accents or joined parts."),
    ("abcdefghijk {accented(33)}", "A rhyme has 3 to 16 words."),
  )
  tab = open_tab(link_to(street))
  tab.click("Make your own")
  tab.type("Rhyme", rhyme)
  tab.click("Play it")
  expect problems(tab) == [problem]
}

test "a child and wishes are added and removed, and the focus goes with them" {
  tab = open_tab(link_to(street))
  tab.click("Make your own")
  tab.click("Add a child")
  expect tab.is_focused("Name 7") and tab.is_visible(in_row("Wish 1", "Child 7"))
  tab.type("Name 7", "Lee")
  tab.click("Add a wish")
  tab.click(in_row("Wish 3", "Mia"))
  tab.click("Play it")
  expect problems(tab) == ["Choose 2 to 4 friends."]
  tab.click(in_row("Wish 3", "Lee"))
  expect problems(tab) == ["A child can’t be in two wishes."]
  tab.click("Add a wish")
  expect tab.is_disabled("Add a wish")
  tab.click("Remove wish 4")
  expect tab.is_focused("Add a wish")
}
