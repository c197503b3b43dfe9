// The buttons that play and step a playhead.
import icons { Icon }
import ../state/player { player }
import ../state/project

pub view Transport(playhead: player) {
  <div class="transport">
    <button
      class="ghost icon"
      aria-label="Previous frame"
      data-tip="Previous frame"
      on.click={playhead.step(-1)}
    >
      <Icon name={icons.chevron_left}/>
    </button>
    <button class="play" on.click={playhead.toggle()}>
      if playhead.is_playing {
        <Icon name={icons.pause}/>"Pause"
      } else {
        <Icon name={icons.play}/>"Play"
      }
    </button>
    <button
      class="ghost icon"
      aria-label="Next frame"
      data-tip="Next frame"
      on.click={playhead.step(1)}
    >
      <Icon name={icons.chevron_right}/>
    </button>
    <span class="clock">
      <b>"Frame {playhead.frame}"</b>" {project.template.rate.in_seconds(playhead.frame)}"
    </span>
  </div>
}
