// Slow, plain ways to count and to search, which the tests compare the real code with. Keep them
// apart from that code, or one slip would change both.
import ./puzzle { Setup, Wish }
import ./verse { Cheat, Trick }

// The count as children would do it in a queue: whoever is counted goes to the back.
pub fn outs_by_queue(children: Int, words: Int, cheats: [Cheat]) -> List<Int> {
  var queue = List.filled_by(children, seat => seat), gone = List<Int>()
  while queue.size > 1 {
    cheat = cheats.first_where(cheat => cheat.verse == gone.size)
    var unseen = -1, counted = -1
    for index in 0..words {
      trick = if cheat?.word == index { cheat?.trick } else { none }
      if trick == :extra { queue.push(queue.remove(0)) }
      if trick == :skip { unseen = queue[0] }
      if queue[0] == unseen { queue.push(queue.remove(0)) }
      counted = queue.remove(0)
      if trick == :reverse { queue.reverse() }
      queue.push(counted)
    }

    queue.retain(seat => seat != counted)
    gone.push(counted)
  }

  gone
}

// The earliest cheat without which the queue would send the children out in the same order.
pub fn first_idle_by_queue(setup: Setup, cheats: List<Cheat>) -> Cheat? {
  gone = outs_by_queue(setup.children, setup.words, cheats)
  for verse in 0..setup.children {
    var others = copy cheats
    cheat = others.remove(cheats.find_where(cheat => cheat.verse == verse) else continue)
    if outs_by_queue(setup.children, setup.words, others) == gone { return cheat }
  }

  none
}

// Whether a wish comes true when the children go out in this order.
pub fn is_granted(wish: Wish, gone: [Int]) -> Bool {
  sides = wish.seats().filter_map(seat => gone.find(seat)).map(turn => turn % 2)
  sides.size == wish.seats().size
    and Set.of(sides).size == (if wish is :friends(_) { 1 } else { 2 })
}

// Tries every allowed way to add cheats, from this verse on.
pub fn can_win(setup: Setup, cheats: List<Cheat>, verse: Int) -> Bool {
  if not setup.allows(cheats) { return false }
  if verse == setup.children - 1 { return setup.is_won_by(cheats) }
  for trick in Trick.all {
    for word in 0..setup.words {
      if can_win(setup, cheats + [Cheat { verse, word, trick }], verse + 1) { return true }
    }
  }

  can_win(setup, cheats, verse + 1)
}

// Each cheat that's allowed by itself.
pub fn single_cheats(setup: Setup) -> List<Cheat> {
  var all = List<Cheat>()
  for verse in 0..setup.children {
    for index in 0..setup.words {
      for trick in Trick.all { all.push(Cheat { verse, word: index, trick }) }
    }
  }

  all.filter(cheat => setup.allows([cheat]))
}
