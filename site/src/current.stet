// The trip that's on the page, and when it's saved. Only this file can change it.
//
// Another tab may have kept a newer morning, so hers is saved only when it has changed:
// - at once, for an order that's obeyed, a rewind that moves it, a fresh start or taking over
// - as the clock runs, at each minute and when it stops
import ./editions { Edition }
import ./kept
import ./morning { Order }
import ./story { beats_per_minute }
import ./trip { Trip }
import ./visit

pub var trip = visit.opening_trip()

// Whether the clock has run on since `save_time_passed`.
var has_time_passed = false

pub live now = @trip.now
pub live takes_orders = not @trip.is_demonstration and not @now.is_over()

// Every save goes through here, and a demonstration is never saved.
pub fn save() {
  if @trip.is_demonstration { return }
  kept.save(@trip)
  visit.mark_open(@trip.edition)
}

pub fn save_time_passed() {
  if @has_time_passed { save() }
  @has_time_passed = false
}

// Puts another trip on the page. Looking at a morning doesn't change it, so this saves nothing.
pub fn show(take trip: Trip) { @trip = trip }

pub fn start_again() {
  @trip = Trip(@trip.edition)
  save()
}

// Returns false in a demonstration, which takes no order of hers. Otherwise it may be refused.
pub fn obey(order: Order) -> Bool {
  claim after Trip.obey(_, _) returned _ { kept.save called }

  if @trip.is_demonstration { return false }
  @trip.obey(order)
  save()
  true
}

pub fn travel_to(minute: Int) {
  has_changed = @trip.travel_to(minute)
  if has_changed { save() }
}

pub fn take_over() {
  claim after Trip.take_over(_) returned _ { kept.save called }

  if not @trip.is_demonstration or @trip.now.is_over() { return }
  @trip.take_over()
  save()
}

// Returns the order that a demonstration has given in this beat, if any.
pub fn take_cue() -> Order? {
  if @trip.is_demonstration { @trip.take_cue() } else { none }
}

pub fn advance() {
  @trip.advance()
  @has_time_passed = true
  if @now.beat % beats_per_minute == 0 { save_time_passed() }
}
