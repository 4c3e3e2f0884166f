// "Show me", and the two buttons that end it.
import ./current
import ./play
import ./timekeeper
import ./trip { Trip }
import ./visit

// Her own morning, as it was when the latest demonstration took its place.
var set_aside: Trip? = none

pub fn start() {
  play.save_and_suspend()
  @set_aside = current.trip
  current.show(Trip(current.trip.edition, is_demonstration: true))
  visit.hold_place(current.trip.edition)
  timekeeper.run_at_usual_speed()
}

pub fn go_back() {
  play.save_and_suspend()
  if not current.trip.is_demonstration { return }
  current.show(@set_aside.take() else panic("a demonstration sets her morning aside"))
  visit.hold_place(none)
  play.set_reading(true)
}

// The demonstration becomes her morning in this edition, in place of the one that she set aside.
pub fn take_over() {
  play.save_and_suspend()
  current.take_over()
}
