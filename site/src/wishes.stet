// The goal, as a list that's ticked off as the count changes.
import icons { Icon }
import ./figures { Portrait }
import ./play
import ./wording { fates, wish_text }

pub view Wishes() {
  live smallest = play.setup.smallest

  <section class="wishes">
    <h3>"{play.counter} wants"</h3>
    <ul>
      for index, wish in play.setup.wishes key index {
        <WishRow seats={wish.seats()} is_met={wish.is_met(play.count)}>
          {wish_text(play.level, wish)}
        </WishRow>
      }
      <WishRow seats={[@smallest]} is_met={play.count.captain == @smallest}>
        "To be left as captain"
      </WishRow>
    </ul>
  </section>
}

view WishRow(seats: List<Int>, is_met: Bool, children: view()) {
  <li class="wish" class.met={is_met}>
    <span class="tick" role="img" aria-label={if is_met { "Met" } else { "Not met" }}>
      <Icon name={if is_met { icons.check } else { icons.x }}/>
    </span>
    <div><b>children()</b><small>{fates(play.level, play.count, seats)}</small></div>
    <span class="faces">
      for seat in seats {
        <Portrait setup={play.setup} seat={seat} mood={if is_met { :glad } else { :glum }}/>
      }
    </span>
  </li>
}
