// Keeps the hint's word, or else the focused one, in sight. The scroll margins in chart.css say how
// much of the window the heads and the tricks cover.
import ./band { Band, Mark, word_id }
import ./play

pub fn verse_id(verse: Int) -> HtmlName { "verse-{verse + 1}" }

pub fn mark_id(verse: Int, mark: Mark) -> HtmlName { "{verse_id(verse)}-{mark.id()}" }

// The browser scrolls to whatever gets the focus.
pub fn focus_word(verse: Int, word: Int) { Window.focus("{verse_id(verse)}-{word_id(word)}") }

pub fn show_next_hint() {
  play.next_hint()
  show_hint()
}

fn show_hint() {
  verse = play.hint?.cheat().verse else return
  Window.scroll_into_view(verse_id(verse))

  // A verse can be taller than the room between the heads and the tricks.
  marks = Band(play.count.verses[verse]).marks
  if marks.first_where(mark => play.is_ringed(verse, mark)) is some(ringed) {
    Window.scroll_into_view(mark_id(verse, ringed))
  }
}

// A little longer than the transitions in chart.css.
const slide_time = 400ms

// A new count slides the words to new places, or puts them there at once if the player has asked
// for less motion. So this looks both before and after the slide.
pub fn follow_words() {
  await next_draw()
  show_hint_or_focus()
  await sleep(slide_time)
  show_hint_or_focus()
}

fn show_hint_or_focus() {
  if play.hint is not none { return show_hint() }
  for (id, _) in Window.find(".word:focus-visible", "id") { Window.scroll_into_view(id) }
}
