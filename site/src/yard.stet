// The playground, drawn as it stands at one moment of the count.
import math { tau }
import unicode
import ./cast { badge_at, child_at }
import ./figures { Figure, Mood, badge_shape }
import ./play
import ./recital
import ./scene { Cue, Place }
import ./scenery { Confetti, Scenery, SchoolWindow, side_x }
import ./wording

// The chalk circle is seen from an angle, so it's drawn as an ellipse.
const ring_x = 300.0
const ring_y = 336.0
const ring_radius = 158.0
const tilt = 0.95

pub view Yard(cue: Cue) {
  watched = play.setup.watched

  <svg
    class="yard"
    class.crowded={play.setup.children >= 8}
    viewBox="0 0 {scenery.width} {scenery.height}"
    role="img"
    aria-label="The playground"
  >
    <Scenery/>
    <SchoolWindow
      has_teacher={not watched.is_empty()}
      is_watching={cue.verse() is some(verse) and watched.has(verse)}
    />
    <Chalk cue={cue}/>
    for seat in 0..play.setup.children { <Kid seat={seat} cue={cue}/> }
    if cue == :end and play.is_won { <Confetti/> }
  </svg>
}

// How far round a seat is, in turns clockwise from the back. The gap before seat 0 is at the front,
// so the children run from left to right as they do on the chart.
fn turns_to(seat: Int) -> F64 { 0.5 + (F64(seat) + 0.5) / F64(play.setup.children) }

view Chalk(cue: Cue) {
  <g transform="translate({ring_x} {ring_y}) scale(1 {tilt})">
    <circle class="ring" r={ring_radius}/>
    if cue.verse() is not none {
      <path
        class="pointer"
        class.swinging={recital.is_playing}
        style.rotate="{turns_to(cue.wound_seat(play.count))}turn"
        d="M0 -62V-98M-12 -85L0 -100L12 -85"
      />
    }
  </g>
  if cue is :start | :beat(_, _) {
    word = wording.spoken(play.level.rhyme, play.count, cue) else "{play.words[0]}…"
    <g transform="translate({ring_x} {ring_y})">
      <Label
        text={word}
        class="spoken"
        class.cheat={cue.is_cheat(play.count)}
        width={124}
        middle={-6}
      />
    </g>
  }
}

// SVG can't cut its own text short, so this is a line of HTML.
view Label(text: Str, width: Int, middle: Int, ...div) {
  <foreignObject x={-width / 2} y={middle - 24} width={width} height="48">
    <div dir="auto" class.long={unicode.display_width(text) > 6} ...>{text}</div>
  </foreignObject>
}

fn position(place: Place, seat: Int) -> (F64, F64) {
  angle = tau * turns_to(seat)
  match place {
    :circle => (ring_x + ring_radius * angle.sin(), ring_y - ring_radius * tilt * angle.cos())
    :side(side, rank) => (F64(side_x(side)), 232.0 + 83.0 * F64(rank))
    :middle => (ring_x, ring_y + 40.0)
  }
}

fn mood_of(seat: Int, cue: Cue) -> Mood {
  is_smallest = seat == play.setup.smallest
  if cue == :end {
    if is_smallest {
      return if play.is_won { :glad } else { :glum }
    }

    return if play.setup.is_well_placed(play.count, seat) == false { :glum } else { :glad }
  }

  beat = cue.beat_of(play.count)
  if is_smallest and (cue == :start or cue.is_cheat(play.count)) { return :sly }
  if beat?.skipped == seat { return :glum }
  if beat?.child == seat and cue.is_last_beat(play.count) { :startled } else { :calm }
}

view Kid(seat: Int, cue: Cue) {
  child = child_at(play.setup, seat)
  place = cue.place_of(play.count, seat)
  (x, y) = position(place, seat)
  beat = cue.beat_of(play.count)
  (room, middle) = match place {
    :circle => (if play.setup.children >= 8 { 76 } else { 84 }, 14)
    :side(_, _) => (84, 11)
    :middle => (260, 26)
  }

  <g
    class="kid"
    class.smallest={child == :dot}
    class.aside={place is :side(_, _)}
    class.captain={place == :middle}
    class.pointed={beat?.child == seat}
    class.unseen={beat?.skipped == seat}
    id="kid-{child.name}"
    style.translate="{x.round()}px {y.round()}px"
  >
    <g class="body">
      <ellipse class="shadow" rx="22" ry="7"/>
      <g class="hop">
        <Figure child={child} badge={badge_at(play.setup, seat)} mood={mood_of(seat, cue)}/>
        if place == :middle {
          <path class="crown" d={badge_shape(:crown)} transform="translate(0 -84) scale(1.9)"/>
        }
      </g>
    </g>
    <Label text={play.level.names[seat]} class="name" width={room} middle={middle}/>
  </g>
}
