// A playhead, which can be put on any frame up to `last`, or left to run in a loop.

pub helper player(last: Int, per_second: F64, first_shown: Int = 0) {
  var position = F64(first_shown)
  pub var is_playing = false
  pub live frame: Int = min(@position.floor().to_int_clamped(), last)
  pub live last_frame: Int = last

  pub fn go_to(target: Int) {
    @is_playing = false
    @position = F64(target.clamp(0, last))
  }

  pub fn step(frames: Int) { go_to(@frame + frames) }
  pub fn pause() { @is_playing = false }
  pub fn toggle() { @is_playing = not @is_playing }

  task run {
    run while @is_playing

    var previous = await Window.next_frame()
    loop {
      now = await Window.next_frame()

      // A hidden tab gets no frames, and shouldn't leap ahead when it comes back.
      @position += min(now - previous, 200.0) / 1000.0 * per_second
      if @position >= F64(last + 1) { @position = 0.0 }
      previous = now
    }
  }
}
