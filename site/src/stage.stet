// The playground, with a caption for the moment that it shows.
import ./play
import ./wording
import ./yard { Yard }

pub view Stage() {
  live cue = play.cue

  <figure class="stage">
    <Yard cue={@cue}/>
    <figcaption>
      <p class="caption">{wording.caption(play.setup, play.level.rhyme, play.count, @cue)}</p>
    </figcaption>
  </figure>
}
