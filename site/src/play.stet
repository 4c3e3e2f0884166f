// The game that's being played, and the clock that drives it.
import ./commentary { commentary, excuse, news_beats }
import ./current
import ./editions { Edition }
import ./kept
import ./morning { Order, Refusal }
import ./point { Point }
import ./presses
import ./progress
import ./sound
import ./staging { actor_at }
import ./steering { direction_of, steer }
import ./story { beats_per_minute }
import ./town { nearest_stone }
import ./trip { Trip }
import ./visit

// At the usual speed, the three hours take two minutes.
const beats_per_second = 15.0
const haste = 6.0

const minutes_to_rewind = 10

pub var is_paused = true
pub var is_hastened = false

// Whether the page that's printed at noon is open.
pub var is_reading = false

// Her own morning, while a demonstration has its place.
var set_aside: Trip? = none

// The steering keys that are down.
var held_keys = Set<Text>()

// Why the last order was refused, and at which beat.
var refused: (Refusal, Int)? = none

pub live is_running = not @is_paused and not current.now.is_over()

pub live is_on_course = current.trip.is_on_course()

// Once everything has happened, there's no reason to sit through the rest of the morning.
live speed = if current.now.is_settled() { 2.0 * haste } else if @is_hastened { haste } else { 1.0 }

pub live caption = match @refused {
  some((refusal, then)) if current.now.beat - then < news_beats / 2 => Text(excuse(refusal))
  else => commentary(current.trip)
}

pub fn toggle_pause() {
  if @is_paused { @is_paused = false } else { stop() }
}

pub fn toggle_haste() {
  @is_hastened = not @is_hastened
  if @is_hastened { @is_paused = false }
}

// The clock stops when she arrives, so that the player can get their bearings.
pub fn travel_to(minute: Int) {
  stop()
  current.travel_to(minute)
}

pub fn travel_by(minutes: Int) { travel_to(current.now.beat / beats_per_minute + minutes) }

pub fn rewind() { travel_by(-minutes_to_rewind) }

pub fn open(edition: Edition) {
  stop()
  @set_aside = none
  current.show(kept.morning(edition))
  visit.mark_open(edition)
}

pub fn start_again() {
  stop()
  current.start_again()
}

pub fn start_demonstration() {
  stop()
  @set_aside = current.trip
  current.show(Trip(current.trip.edition, is_demonstration: true))
  visit.hold_place(current.trip.edition)
  @is_paused = false
}

pub fn end_demonstration() {
  stop()
  current.show(@set_aside.take() else return)
  visit.hold_place(none)
  @is_reading = true
}

// The demonstration becomes her morning in this edition, in place of the one that she set aside.
pub fn take_over() {
  stop()
  if current.take_over() { @set_aside = none }
}

pub fn set_reading(is_reading: Bool) { @is_reading = is_reading }

pub fn stop() {
  current.save_time_passed()
  @is_reading = false
  @is_paused = true
  @is_hastened = false
  @refused = none
  @held_keys.clear()
}

// An order that's obeyed sets the clock going, at the usual speed.
pub fn give(order: Order) {
  is_obeyed = current.obey(order) catch refusal {
    @refused = (refusal, current.now.beat)
    return
  }

  if not is_obeyed { return }
  if order == :ring { sound.play(:bicycle_bell) }

  // A key that's still down would ride off from the barrier at once.
  if order == :block { @held_keys.clear() }

  // A held key gives an order in every beat, which would leave no time to read a refusal.
  if order is not :ride_to(_) { @refused = none }
  @is_paused = false
  @is_hastened = false
}

// A click on someone follows them, and a click anywhere else rides to the nearest street.
pub fn head_for(point: Point) {
  give(
    if actor_at(current.now, point) is some(actor) {
      :follow(actor)
    } else {
      :ride_to(nearest_stone(point))
    }
  )
}

pub fn toggle_block() {
  give(if current.now.bicycle.stance == :blocking { :let_go } else { :block })
}

pub fn toggle_tow() {
  give(if current.now.bicycle.cart() is none { :tow } else { :let_go })
}

pub fn hold_key(key: Str) {
  @held_keys.add(key)
  keep_steering()
}

pub fn release_key(key: Str) {
  if not @held_keys.has(key) { return }
  @held_keys.swap_remove(key)
  if @held_keys.is_empty() and @is_running and current.now.bicycle.is_moving() {
    give(:ride_to(current.now.bicycle.stone))
  }
}

fn keep_steering() {
  var direction = Point {}
  for key in @held_keys { direction = direction + (direction_of(key) else continue) }
  if steer(current.now.bicycle.stone, direction) is some(stone) { give(:ride_to(stone)) }
}

// A key that's let go in another window is never reported.
task release_keys_on_leaving {
  loop {
    await Window.wait_for(["blur"])
    @held_keys.clear()
  }
}

fn live_beat() {
  keep_steering()
  if current.take_cue() == :ring { sound.play(:bicycle_bell) }
  current.advance()
  if current.now.record.last()?.beat == current.now.beat { sound.play(:event) }
  if current.now.walkers.any(walker => walker.turned_at == current.now.beat) {
    sound.play(:grumble)
  }

  if current.now.is_over() { go_to_press() }
}

fn go_to_press() {
  stop()
  @is_reading = true
  presses.give_time_to_notice()
  sound.play(:noon)
  if current.trip.is_won() { progress.record_win(current.trip) }
}

task keep_time {
  run while @is_running

  var last_frame = await Window.next_frame(), owed = 0.0
  loop {
    frame = await Window.next_frame()

    // A hidden tab gets no frames, so a long gap counts as a short one.
    owed += min(frame - last_frame, 250.0) / 1000.0 * beats_per_second * @speed
    last_frame = frame
    while owed >= 1.0 and @is_running {
      owed -= 1.0
      live_beat()
    }
  }
}
