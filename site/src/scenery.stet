// The parts of the playground that aren't children. Their colors are in scenery.css.
import ./count { Side }

pub const width = 600
pub const height = 516

// The middle of the chalk box where a side lines up.
pub fn side_x(side: Side) -> Int {
  if side == :suns { 54 } else { width - 54 }
}

pub view Scenery() {
  <defs>
    <pattern id="bricks" width="44" height="28" patternUnits="userSpaceOnUse">
      <path class="mortar" d="M0 1H44M0 15H44M11 1V15M33 15V29"/>
    </pattern>
  </defs>
  <rect class="sky" width={width} height="120"/>
  <path
    class="cloud"
    d="M196 36a12 12 0 0 1 20 -11a16 16 0 0 1 30 1a9 9 0 0 1 6 16h-52a5 5 0 0 1 -4 -6Z"
  />
  <g class="leaves">
    <circle cx="30" cy="46" r="40"/>
    <circle cx="82" cy="34" r="36"/>
    <circle cx="124" cy="58" r="26"/>
  </g>
  <path class="wall" d="M0 62H400V0H{width}V118H0Z"/>
  <path fill="url(#bricks)" d="M0 62H400V0H{width}V118H0Z"/>
  <path class="coping" d="M0 58H400V66H0Z"/>
  <rect class="tarmac" y="114" width={width} height={height - 114}/>
  <path class="shade" d="M0 114H{width}V124H0Z"/>
  for side in Side.all { <SideBox side={side}/> }
}

view SideBox(side: Side) {
  <g class="box {side.name}" transform="translate({side_x(side)} 0)">
    <rect x="-44" y="132" width="88" height="374" rx="14"/>
    <text y="155">{side.title}</text>
  </g>
}

// Miss Finch is at the staff room window, and mostly has her eyes on her tea.
pub view SchoolWindow(has_teacher: Bool, is_watching: Bool) {
  <g transform="translate(500 56)">
    <rect class="glass" x="-56" y="-42" width="112" height="84"/>
    if has_teacher {
      <g class="teacher" class.watching={is_watching}>
        <path class="cardigan" d="M-30 42q0 -28 30 -28t30 28Z"/>
        <circle class="gray" cy="-28" r="10"/>
        <circle class="skin" cy="-3" r="20"/>
        <path class="gray" d="M-21 -2a21 22 0 0 1 42 0q-16 -3 -21 -14q-5 11 -21 14Z"/>
        <path
          class="lines"
          d="M-15 0a7 7 0 1 0 14 0a7 7 0 1 0 -14 0M1 0a7 7 0 1 0 14 0a7 7 0 1 0 -14 0M-4 12h8"
        />
        if is_watching {
          <path class="stare" d="M-9 1h0M7 1h0"/>
        } else {
          <path class="lines" d="M-11 0q3 3 6 0M5 0q3 3 6 0"/>
          <path class="cup" d="M8 20h18v9a9 9 0 0 1 -18 0Z"/>
        }
      </g>
    } else {
      <path class="frame" d="M0 -42V42M-56 0H56"/>
    }
    <rect class="frame" x="-56" y="-42" width="112" height="84"/>
  </g>
}

pub view Confetti() {
  <g class="confetti">
    for index in 0..36 {
      <rect
        x={index * 167 % width}
        y={-20 - index * 53 % 120}
        width="8"
        height="13"
        rx="2"
        fill="hsl({index * 47 % 360} 85% 66%)"
        style.--delay="{index * 131 % 900}ms"
      />
    }
  </g>
}
