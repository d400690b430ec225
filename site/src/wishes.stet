// The goal, as a list that's ticked off as the count changes.
import icons { Icon }
import ./cast { Badge, badge_of_wish }
import ./figures { Portrait, badge_shape }
import ./play
import ./wording { fates, names, wish_text, wish_word }

pub view Wishes() {
  live smallest = play.setup.smallest

  <section class="wishes">
    <h3>"{play.counter} wants"</h3>
    <ul>
      for index, wish in play.setup.wishes key index {
        <WishRow seats={wish.seats()} is_met={wish.is_met(play.count)}>
          {wish_text(play.level, wish)}
        </WishRow>
      }
      <WishRow seats={[@smallest]} is_met={play.count.captain == @smallest}>
        "To be left as captain"
      </WishRow>
    </ul>
  </section>
}

view WishRow(seats: List<Int>, is_met: Bool, children: view()) {
  <li class="wish" class.met={is_met}>
    <TickOrCross is_met={is_met}/>
    <div><b>children()</b><small>{fates(play.level, play.count, seats)}</small></div>
    <span class="faces">
      for seat in seats {
        <Portrait setup={play.setup} seat={seat} mood={if is_met { :glad } else { :glum }}/>
      }
    </span>
  </li>
}

// The same list in brief, for a screen that has no room for the playground beside the chart.
pub view Tally() {
  <div class="tally">
    <h3>"{play.counter} wants"</h3>
    <ul>
      for index, wish in play.setup.wishes key index {
        <TallyItem
          badge={badge_of_wish(play.setup, index)}
          who={names(play.level, wish.seats())}
          what={wish_word(wish)}
          is_met={wish.is_met(play.count)}
        />
      }
      <TallyItem
        badge={:crown}
        who={play.counter}
        what="as captain"
        is_met={play.count.captain == play.setup.smallest}
      />
    </ul>
  </div>
}

view TallyItem(badge: Badge, who: Str, what: Str, is_met: Bool) {
  <li class="wears-{badge.name}" class.met={is_met}>
    <TickOrCross is_met={is_met}/>
    <span class="who">{who}</span>" "<span class="what">{what}</span>
    <svg class="emblem" viewBox="-9 -9 18 18" aria-hidden="true">
      <path d={badge_shape(badge)}/>
    </svg>
  </li>
}

view TickOrCross(is_met: Bool) {
  <span class="tick" role="img" aria-label={if is_met { "Met" } else { "Not met" }}>
    <Icon name={if is_met { icons.check } else { icons.x }}/>
  </span>
}
