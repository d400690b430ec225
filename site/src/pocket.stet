// Works out the pocket for a puzzle that a player has made up.
import ./puzzle { Pocket, Puzzle, Setup, times_played }
import ./solver
import ./verse { Cheat, Trick }

const most_cheats = 4

pub type Refusal = honest_count_wins | too_hard

// Makes a puzzle of the setup, with the best pocket of these tricks in place of its own.
pub fn with_best_pocket(setup: Setup, tricks: [Trick]) -> Puzzle {
  proved require setup.makes_sense()
  claim if succeeds {
    result.setup == Setup { ..setup, pocket: result.setup.pocket }
      and has_best_pocket(result.setup, tricks)
  }

  claim (fails Refusal.honest_count_wins) == rigs([], setup, tricks)
  claim (fails Refusal.too_hard)
    == every win: List<Cheat> { win.size > 4 or not rigs(win, setup, tricks) }

  if setup.is_goal_met(setup.count([])) { fail Refusal.honest_count_wins }
  proof tricks_add_up()
  for size in 1..most_cheats + 1 {
    invariant every win: List<Cheat> {
      if rigs(win, setup, tricks) { win.size >= size }
    }

    for extra in reverse 0..size + 1 {
      invariant every win: List<Cheat> {
        if rigs(win, setup, tricks) and win.size == size { times_played(win, :extra) < extra }
      }

      for skip in reverse 0..size - extra + 1 {
        invariant every win: List<Cheat> {
          if rigs(win, setup, tricks) and win.size == size and times_played(win, :extra) == extra {
            times_played(win, :skip) < skip
          }
        }

        pocket = Pocket { extra: u8(extra), skip: u8(skip), reverse: u8(size - extra - skip) }
        if Trick.all.any(trick => pocket.holds(trick) > 0 and not tricks.has(trick)) { continue }
        return solver.puzzle_from(Setup { ..copy setup, pocket }) else continue
      }
    }
  }

  fail Refusal.too_hard
}

// Whether these cheats meet the goal with just these tricks, however many a pocket would hold.
pub spec fn rigs(cheats: [Cheat], setup: Setup, tricks: [Trick]) -> Bool {
  (every cheat in cheats { tricks.has(cheat.trick) and setup.has_moment_for(cheat) })
    and (every later in 0..cheats.size {
      every earlier in 0..later { cheats[earlier].verse != cheats[later].verse }
    })
    and setup.is_goal_met(setup.count(cheats))
}

// The pocket has at most four cheats, all of these tricks. No win has fewer. None that has as many
// has more extra words, or as many of those and more skips.
pub spec fn has_best_pocket(setup: Setup, tricks: [Trick]) -> Bool {
  pocket = setup.pocket
  size = Int(pocket.extra) + pocket.skip + pocket.reverse
  size <= 4
    and (every trick: Trick { pocket.holds(trick) == 0 or tricks.has(trick) })
    and every win: List<Cheat> {
      if rigs(win, setup, tricks) { not is_better(win, size, pocket.extra, pocket.skip) }
    }
}

spec fn is_better(win: [Cheat], size: Int, extra: Int, skip: Int) -> Bool {
  if win.size != size { return win.size < size }
  if times_played(win, :extra) != extra { return times_played(win, :extra) > extra }
  times_played(win, :skip) > skip
}

proof fn tricks_add_up() {
  claim every cheats: List<Cheat> {
    times_played(cheats, :extra) + times_played(cheats, :skip) + times_played(cheats, :reverse)
      == cheats.size
  }
}
