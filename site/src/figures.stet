// Drawings of the children. A face is centered on the origin, and has a radius of 20.
import ./cast { Badge, Child, Hair, badge_at, child_at }
import ./puzzle { Setup }

pub table Mood | mouth: Str {
  calm         | "M-5 9Q0 13 5 9"
  glad         | "M-7 7Q0 20 7 7Z"
  glum         | "M-5 12Q0 7 5 12"
  startled     | "M-3 11a3 3.5 0 1 0 6 0a3 3.5 0 1 0 -6 0Z"
  sly          | "M-5 11Q3 13 8 6"
}

fn disc(x: Int, y: Int, radius: Int) -> Text {
  "M{x - radius} {y}a{radius} {radius} 0 1 1 {2 * radius} 0a{radius} {radius} 0 1 1 {-2 * radius} 0Z"
}

fn hair_behind(hair: Hair) -> Text {
  match hair {
    :bunches => disc(-22, -13, 9) + disc(22, -13, 9)
    :bob => "M-24 -2a24 23 0 0 1 48 0v16q0 5 -6 5h-36q-6 0 -6 -5Z"
    :puff =>
      disc(0, -9, 22) + disc(-16, -12, 12) + disc(16, -12, 12) + disc(-19, 2, 8) + disc(19, 2, 8)
    :plaits => disc(-20, 8, 6)
      + disc(-22, 17, 5)
      + disc(-23, 24, 4)
      + disc(20, 8, 6)
      + disc(22, 17, 5)
      + disc(23, 24, 4)
    :bun => disc(0, -24, 9)
    :mop => disc(-15, -13, 9) + disc(-5, -19, 9) + disc(7, -19, 9) + disc(16, -12, 9)
    :crop | :quiff | :cap => ""
  }
}

table hair_in_front(hair: Hair) -> Str {
  :bunches        => "M-21 0a21 22 0 0 1 42 0q-6 -5 -8 -11q-5 6 -11 1q-6 5 -14 0q-2 6 -9 10Z"
  :bob            => "M-21 -5a21 19 0 0 1 42 0Z"
  :crop or :puff  => "M-21 -2a21 21 0 0 1 42 0l-5 -8q-16 -6 -32 0Z"
  :quiff          => "M-21 -1q-2 -17 9 -20l1 -7l7 5l5 -7l4 7l8 -4l-1 7q10 5 9 19q-5 -11 -14 -10q-20 -4 -28 10Z"
  :plaits or :bun => "M-21 3a21 24 0 0 1 42 0q-16 -4 -21 -16q-5 12 -21 16Z"
  :cap            => "M-21 -6a21 19 0 0 1 41 -4l11 2q2 3 -2 3Z"
  :mop            => "M-21 -2a21 20 0 0 1 42 0q-6 0 -8 -7q-6 5 -12 -1q-7 6 -13 0q-3 7 -9 8Z"
}

pub view Face(child: Child, mood: Mood) {
  <g class="face {mood.name}">
    <path fill={child.hair_color} d={hair_behind(child.hair)}/>
    <circle r="20" fill={child.skin}/>
    <path class="cheeks" d={disc(-12, 7, 4) + disc(12, 7, 4)}/>
    <path fill={child.hair_color} d={hair_in_front(child.hair)}/>
    <circle class="eye" cx="-7" cy="1" r="2.3"/>
    if mood == :sly {
      <path class="wink" d="M4 2q3 -4 7 0"/>
    } else {
      <circle class="eye" cx="7" cy="1" r="2.3"/>
    }
    <path class="mouth" d={mood.mouth}/>
  </g>
}

// Each of these is centered on the origin, and about 16 across.
pub table badge_shape(badge: Badge) -> Str {
  :heart  => "M0 7L-6.5 0A4 4 0 0 1 0 -4.5A4 4 0 0 1 6.5 0Z"
  :star   => "M0 -8L2.4 -3L8 -2.3L4 1.6L5 7L0 4.4L-5 7L-4 1.6L-8 -2.3L-2.4 -3Z"
  :flower => "M-3 -3a3.6 3.6 0 1 1 6 0a3.6 3.6 0 1 1 0 6a3.6 3.6 0 1 1 -6 0a3.6 3.6 0 1 1 0 -6Z"
  :gem    => "M-4 -6H4L8 -1.5L0 7.5L-8 -1.5Z"
  :bolt   => "M2 -8L-6 1.5H-1L-2 8L6 -1.5H1Z"
  :thorn  => "M0 -8L7.5 6H-7.5Z"
  :tear   => "M0 -8.5L4.6 -0.5A5.3 5.3 0 1 1 -4.6 -0.5Z"
  :wall   => "M-6 -6H-1.5V6H-6ZM1.5 -6H6V6H1.5Z"
  :crown  => "M-7 5L-8 -5L-3.5 -1L0 -7L3.5 -1L8 -5L7 5Z"
  :plain  => ""
}

// A child's head on a disc of their color, with their badge. Its name is always written beside it.
pub view Portrait(setup: Setup, seat: Int, mood: Mood = :calm) {
  badge = badge_at(setup, seat)

  <svg class="portrait wears-{badge.name}" viewBox="-34 -35 68 68" aria-hidden="true">
    <circle class="backdrop" cy="-1" r="32"/>
    <Face child={child_at(setup, seat)} mood={mood}/>
    if badge != :plain {
      <g transform="translate(21 20)">
        <circle class="pin" r="13"/>
        <path class="emblem" d={badge_shape(badge)} transform="scale(1.1)"/>
      </g>
    }
  </svg>
}

// A whole child, standing on the origin, and about 80 tall.
pub view Figure(child: Child, badge: Badge, mood: Mood) {
  arms = if mood == :glad {
    "M-11 -35L-27 -50M11 -35L27 -50"
  } else if child == :dot {
    "M-11 -35L-18 -20M11 -35L28 -41"
  } else {
    "M-11 -35L-18 -20M11 -35L18 -20"
  }

  <g class="wears-{badge.name}">
    <path class="limbs" stroke={child.skin} d="M-6 -16V-3M6 -16V-3{arms}"/>
    <path class="shoes" d="M-10 -2h5M5 -2h5"/>
    <path class="jumper" d="M-10 -42h20q4 2 6 26q0 3 -3 3h-26q-3 0 -3 -3q2 -24 6 -26Z"/>
    <path class="emblem" d={badge_shape(badge)} transform="translate(0 -25)"/>
    <g transform="translate(0 -57)"><Face child={child} mood={mood}/></g>
  </g>
}
