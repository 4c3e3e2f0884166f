// What happens when the player acts, and in each beat.
import ./captions
import ./current
import ./editions { Edition }
import ./handlebars
import ./kept
import ./morning { Order }
import ./point { Point }
import ./presses
import ./progress
import ./sound
import ./staging { actor_at }
import ./steering { steer }
import ./story { beats_per_minute }
import ./timekeeper
import ./town { nearest_stone }
import ./visit

const minutes_to_rewind = 10

// Whether the page that's printed at noon is open.
pub var is_reading = false

pub fn set_reading(is_reading: Bool) { @is_reading = is_reading }

// Leaves the morning saved, and nothing under way. Whatever takes her out of play begins with this,
// be it Pause, a rewind, a dialog or another morning.
pub fn save_and_suspend() {
  current.save_time_passed()
  timekeeper.pause()
  handlebars.release_all()
  captions.forget_refusal()
  @is_reading = false
}

pub fn toggle_pause() {
  if timekeeper.is_paused { timekeeper.run_at_usual_speed() } else { save_and_suspend() }
}

// The clock stops when she arrives, so that the player can get their bearings.
pub fn travel_to(minute: Int) {
  save_and_suspend()
  current.travel_to(minute)
}

pub fn travel_by(minutes: Int) { travel_to(current.now.beat / beats_per_minute + minutes) }

pub fn rewind() { travel_by(-minutes_to_rewind) }

pub fn open(edition: Edition) {
  save_and_suspend()
  current.show(kept.morning(edition))
  visit.mark_open(edition)
}

pub fn start_again() {
  save_and_suspend()
  current.start_again()
}

pub fn give(order: Order) {
  is_obeyed = current.obey(order) catch refusal {
    captions.show_refusal(refusal)
    return
  }

  if not is_obeyed { return }
  sound.play_order(order)

  // A key that's still down would ride off from the barrier at once.
  if order == :block { handlebars.release_all() }

  // A held key gives an order in every beat, which would leave no time to read a refusal.
  if order is not :ride_to(_) { captions.forget_refusal() }
  timekeeper.run_at_usual_speed()
}

// A click on someone follows them, and a click anywhere else rides to the nearest street.
pub fn head_for(point: Point) {
  give(
    if actor_at(current.now, point) is some(actor) {
      :follow(actor)
    } else {
      :ride_to(nearest_stone(point))
    }
  )
}

pub fn toggle_block() {
  give(if current.now.bicycle.stance == :blocking { :let_go } else { :block })
}

pub fn toggle_tow() {
  give(if current.now.bicycle.cart() is none { :tow } else { :let_go })
}

pub fn hold_key(key: Str) {
  handlebars.hold(key)
  keep_steering()
}

// She stops where she is once the last key is up.
pub fn release_key(key: Str) {
  was_last = handlebars.release(key)
  if was_last and timekeeper.is_running and current.now.bicycle.is_moving() {
    give(:ride_to(current.now.bicycle.stone))
  }
}

fn keep_steering() {
  if steer(current.now.bicycle.stone, handlebars.direction()) is some(stone) {
    give(:ride_to(stone))
  }
}

task keep_time {
  run while timekeeper.is_running

  await timekeeper.count_beats(() => live_beat())
}

fn live_beat() {
  keep_steering()
  if current.take_cue() is some(order) { sound.play_order(order) }
  current.advance()
  sound.play_news(current.now)
  if current.now.is_over() { go_to_press() }
}

fn go_to_press() {
  save_and_suspend()
  @is_reading = true
  presses.give_time_to_notice()
  if current.trip.is_won() { progress.record_win(current.trip) }
}
