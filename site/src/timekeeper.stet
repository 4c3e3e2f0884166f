// Whether the clock is running, and how fast.
import ./current

// At the usual speed, the three hours take two minutes.
const beats_per_second = 15.0
const haste = 6.0

pub var is_paused = true
pub var is_hastened = false

pub live is_running = not @is_paused and not current.now.is_over()

// Once everything has happened, there's no reason to sit through the rest of the morning.
live speed = if current.now.is_settled() { 2.0 * haste } else if @is_hastened { haste } else { 1.0 }

pub fn pause() {
  @is_paused = true
  @is_hastened = false
}

pub fn run_at_usual_speed() {
  @is_paused = false
  @is_hastened = false
}

pub fn toggle_haste() {
  @is_hastened = not @is_hastened
  if @is_hastened { @is_paused = false }
}

// Calls `live_beat` as often as the speed asks, until the task that awaits this is stopped.
pub fn count_beats(live_beat: fn()) {
  var last_frame = await Window.next_frame(), owed = 0.0
  loop {
    frame = await Window.next_frame()

    // A hidden tab gets no frames, so a long gap counts as a short one.
    owed += min(frame - last_frame, 250.0) / 1000.0 * beats_per_second * @speed
    last_frame = frame
    while owed >= 1.0 and @is_running {
      owed -= 1.0
      live_beat()
    }
  }
}
