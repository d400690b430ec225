import ./count { count_out }
import ./verse { Cheat }

// The beats land on 0 1, then 2 0, so seat 2 is the captain.
const honest = count_out(3, 2, [])

expect cues(honest)
  == [:start, :beat(0, 0), :beat(0, 1), :out(0), :beat(1, 0), :beat(1, 1), :out(1), :end]

test "a child stays in the circle until their verse is over" {
  expect Cue.beat(0, 1).place_of(honest, 1) == :circle
  expect Cue.out(0).place_of(honest, 1) == :side(:suns, 0)
  expect Cue.out(0).place_of(honest, 0) == :circle
  expect Cue.end.place_of(honest, 0) == :side(:moons, 0)
  expect Cue.out(1).place_of(honest, 2) == :circle and Cue.end.place_of(honest, 2) == :middle
}

test "the pointer winds on past the last seat, and back past the first" {
  expect Cue.beat(1, 1).wound_seat(honest) == 3
  turned = count_out(3, 2, [Cheat { verse: 0, word: 0, trick: :reverse }])
  expect Cue.beat(0, 1).wound_seat(turned) == -1
}
