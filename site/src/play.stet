// The game that's being played, and the clock that drives it.
import ./editions { Edition }
import ./morning { Morning }

// At the usual speed, the three hours take two minutes.
const ticks_per_second = 15.0

pub var edition = Edition.notes
pub var now = Morning(Edition.notes.events())
pub var is_paused = true

pub live is_running = not @is_paused and not @now.is_over()

pub fn toggle_pause() { @is_paused = not @is_paused }

task keep_time {
  run while @is_running

  var last_frame = await Window.next_frame(), owed = 0.0
  loop {
    frame = await Window.next_frame()

    // A hidden tab gets no frames, so a long gap counts as a short one.
    owed += min(frame - last_frame, 250.0) / 1000.0 * ticks_per_second
    last_frame = frame
    while owed >= 1.0 {
      owed -= 1.0
      @now.advance()
    }
  }
}
