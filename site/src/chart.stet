// The chart of the whole count, with a column for each child and a band for each verse.
import icons { Icon }
import ./band { Band, Mark, cell, middle }
import ./count { side_after }
import ./figures { Mood, Portrait }
import ./keys
import ./layout
import ./play
import ./recital
import ./sight
import ./tricks { TrickIcon }
import ./verse { Verse }
import ./wishes { Tally }

// A name just as it was entered. wording.stet has it as it goes into a sentence.
fn bare_name(seat: Int) -> Text { play.level.names[seat] }

pub view Chart() {
  // The verse and the word where Tab stops, so that it doesn't have to go through them all.
  var tab_stop = (0, 0)

  task follow_words {
    restart on play.count

    await sight.follow_words()
  }

  <section class="chart" aria-label="The whole count" style.--columns={play.setup.children}>
    <div class="heads">
      <Tally/>
      <div class="columns-of-children">
        for seat in 0..play.setup.children { <Head seat={seat}/> }
      </div>
      <span class="heading">"Goes out"</span>
    </div>
    <ol>
      for index, verse in play.count.verses key index {
        <VerseRow index={index} verse={verse} tab_stop={edit @tab_stop}/>
      }
      <CaptainRow/>
    </ol>
  </section>
}

// The heads stay in sight while the chart scrolls, so they show which wishes are met.
view Head(seat: Int) {
  is_well_placed = play.setup.is_well_placed(play.count, seat)
  mood: Mood = match is_well_placed {
    none => :calm
    some(true) => :glad
    some(false) => :glum
  }

  <div class="head" class.content={is_well_placed == true}>
    <Portrait setup={play.setup} seat={seat} mood={mood}/>
    <span dir="auto">{bare_name(seat)}</span>
  </div>
}

view VerseRow(index: Int, verse: Verse, edit tab_stop: (Int, Int)) {
  live band = Band(verse)
  live side = side_after(index)
  live is_watched = play.setup.watched.has(index)

  <li
    class="verse {@side.name}"
    class.watched={@is_watched}
    class.hinted={play.hint?.cheat().verse == index}
    id={sight.verse_id(index)}
    aria-label="Verse {index + 1}"
  >
    <div class="number">
      if play.level.puzzle.setup.watched.has(index) {
        {index + 1}
        <OpenEye/>
      } else {
        <AskButton verse={index}/>
      }
    </div>
    <div class="track" style.--lines={@band.lines()}>
      <Threads verse={verse} band={@band}/>
      for mark in @band.marks key mark.id() {
        <Word
          verse={index}
          mark={mark}
          is_last={mark == @band.marks.last()}
          tab_stop={edit @tab_stop}
        />
      }
    </div>
    <Outcome
      seat={verse.out()}
      would_be={play.preview.map(count => count.verses[index].out())}
      role={@side.title}
    />
  </li>
}

// The chart's tooltips go to its left. In one column there's no room, and they'd cover the words.
fn tip(text: Str) -> Text? {
  if layout.has_one_column { none } else { Text(text) }
}

view OpenEye() {
  <span
    role="img"
    aria-label="Miss Finch is watching"
    data-tip={tip("Miss Finch is watching")}
    data-tip-side="left"
  >
    <Icon name={icons.eye}/>
  </span>
}

// The verse's number is part of the button, which makes that tall enough for a finger.
view AskButton(verse: Int) {
  live is_asked = play.game.asked.has(verse)
  live label = "Ask Miss Finch to watch verse {verse + 1}"

  <button
    class="ask"
    aria-label={@label}
    aria-pressed={@is_asked}
    data-tip={tip(@label)}
    data-tip-side="left"
    on.click={if @is_asked { play.look_away(verse) } else { play.ask_to_watch(verse) }}
  >
    {verse + 1}
    if @is_asked { <OpenEye/> } else { <Icon name={icons.eye_closed}/> }
  </button>
}

// Behind the words are a line down from each child who's still in, and the finger's route.
view Threads(verse: Verse, band: Band) {
  height = band.lines() * cell
  route = band.thread(verse.start, play.setup.children)

  <svg
    viewBox="0 0 {play.setup.children * cell} {height}"
    preserveAspectRatio="none"
    aria-hidden="true"
  >
    for seat in verse.circle.seats {
      bottom = if seat == verse.out() { height - cell / 2 } else { height }
      <line class="lifeline" x1={middle(seat)} x2={middle(seat)} y1="0" y2={bottom}/>
    }
    <path class="thread" key={route} d={route}/>
  </svg>
}

fn text_of(mark: Mark) -> Text {
  match mark.kind {
    :word(word) => play.words[word]
    :extra => play.level.rhyme.filler
    :skipped => "skip"
  }
}

// What a screen reader says for a mark, since it can't see which column that's in.
fn label_of(mark: Mark) -> Text {
  if mark.kind == :skipped { return "{bare_name(mark.seat)} is skipped" }
  said = "“{text_of(mark)}” on {bare_name(mark.seat)}"
  if mark.kind == :extra {
    "Extra word {said}"
  } else if mark.is_cheat {
    "{said}, then turn round"
  } else {
    said
  }
}

view Word(verse: Int, mark: Mark, is_last: Bool, edit tab_stop: (Int, Int)) {
  fn pick() {
    play.press(verse, mark)
    if mark.kind is not :word(_) { sight.focus_word(verse, mark.word()) }
  }

  <button
    class="word {mark.direction.name}"
    class.last={is_last}
    class.cheat={mark.is_cheat}
    class.spoken={recital.cue == :beat(verse, mark.beat) and mark.kind != :skipped}
    class.ringed={play.is_ringed(verse, mark)}
    class.long={text_of(mark).size >= 5}
    class.silent={mark.kind == :skipped}
    id={sight.mark_id(verse, mark)}
    aria-label={label_of(mark)}
    style.--seat={mark.seat}
    style.--line={mark.line}
    tabindex={if mark.kind is :word(word) and @tab_stop == (verse, word) { 0 } else { -1 }}
    on.click={pick()}
    on.keydown={keys.press_on_word(event, verse, mark.word())}
    on.pointerenter={play.hover_over(verse, mark)}
    on.pointermove={play.forget_focus()}
    on.pointerleave={play.forget_hover()}
    on.focus={
      @tab_stop = (verse, mark.word())
      play.focus_on(verse, mark)
    }
    on.blur={play.forget_focus()}
  >
    <span class="said" dir="auto">{text_of(mark)}</span>
    if mark.is_cheat and play.count.verses[verse].cheat is some(cheat) {
      <span class="sticker"><TrickIcon trick={cheat.trick}/></span>
    }
  </button>
}

view Outcome(seat: Int, would_be: Int?, role: Str) {
  <div class="outcome" key={seat}>
    <Portrait setup={play.setup} seat={seat}/>
    <div><b dir="auto">{bare_name(seat)}</b><small>{role}</small></div>
    if would_be is some(other) and other != seat {
      <div class="would-be" aria-hidden="true">
        <Icon name={icons.arrow_right}/>
        <div>
          <Portrait setup={play.setup} seat={other}/><span dir="auto">{bare_name(other)}</span>
        </div>
      </div>
    }
  </div>
}

view CaptainRow() {
  <li class="verse captain" aria-label="Last one standing">
    <div class="number"></div>
    <div class="track" style.--lines="1">
      <span class="word last" style.--seat={play.count.captain} style.--line="0">
        <Icon name={icons.crown}/>
      </span>
    </div>
    <Outcome seat={play.count.captain} would_be={play.preview?.captain} role="Captain"/>
  </li>
}
