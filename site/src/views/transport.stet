// The buttons that play and step a playhead.
import icons { Icon }
import ../state/player { player }
import ../state/project
import ./icon_button { IconButton }

pub view Transport(playhead: player) {
  <div class="transport">
    <IconButton icon={icons.chevron_left} label="Previous frame" on.click={playhead.step(-1)}/>
    <button class="play" on.click={playhead.toggle()}>
      if playhead.is_playing {
        <Icon name={icons.pause}/>"Pause"
      } else {
        <Icon name={icons.play}/>"Play"
      }
    </button>
    <IconButton icon={icons.chevron_right} label="Next frame" on.click={playhead.step(1)}/>
    <span class="clock">
      <b>"Frame {playhead.frame}"</b>" {project.template.rate.in_seconds(playhead.frame)}"
    </span>
  </div>
}

pub view Scrubber(playhead: player) {
  <div class="scrubber">
    <Transport playhead={playhead}/>
    <input
      type="range"
      aria-label="Playhead"
      min="0"
      max={playhead.last_frame}
      value={playhead.frame}
      on.input={playhead.go_to(value)}
    />
  </div>
}
