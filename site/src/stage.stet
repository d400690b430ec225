// The playground, with a caption for the moment that it shows and the buttons that play the count.
import icons { Icon }
import ./play
import ./recital
import ./sound
import ./wording
import ./yard { Yard }

pub view Stage() {
  live cue = play.cue
  live sound_label = if sound.is_muted { "Turn sound on" } else { "Turn sound off" }

  <figure class="stage">
    <Yard cue={@cue}/>
    <figcaption>
      <p class="caption">{wording.caption(play.level, play.count, @cue)}</p>
      <button
        class="ghost icon"
        aria-label={@sound_label}
        data-tip={@sound_label}
        on.click={sound.toggle()}
      >
        <Icon name={if sound.is_muted { icons.volume_x } else { icons.volume_2 }}/>
      </button>
      <button class="recite" on.click={recital.toggle()}>
        if recital.is_playing {
          <Icon name={icons.square}/>"Stop"
        } else {
          <Icon name={icons.play}/>"Count it out"
        }
      </button>
    </figcaption>
  </figure>
}
