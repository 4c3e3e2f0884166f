// The historian's trip to the morning: where she is in it, where she has been, and what's to come.
import ./book { Erratum, errata, is_exact_slip }
import ./editions { Edition }
import ./laws { advances_rightly, obeys_rightly }
import ./morning { Morning, Order }
import ./story { noon, ticks_per_minute }

// The forecast supposes that she lets a cart go once she has stood still for this long.
const patience = 2 * ticks_per_minute

pub type Trip {
  pub readonly edition: Edition,
  pub readonly now: Morning,
  // How the morning will end if she gives no more orders.
  pub readonly forecast: Morning,
  // The morning as it was at the start of each minute, from nine o'clock on.
  minutes: List<Frozen<Morning>>,
  // The moment that she left, if she has gone back and done nothing since.
  departure: Morning? = none,
}

pub fn Trip.new(edition: Edition) -> Trip {
  now = Morning(edition.events())
  Trip { edition, forecast: foresee(now), minutes: [Frozen.of(now)], now }
}

pub fn Trip.obey(edit self, order: Order) {
  claim if fails { identical(self, old self) } else { obeys_rightly(old @now, @now, order) }

  was_only_riding = @now.bicycle.stance == :riding
  @now.obey(order)
  @forget_future()

  // Merely riding about changes nothing for the town, and a held key does that many times a second.
  if not (was_only_riding and order is :ride_to(_) | :follow(_)) { @forecast = foresee(@now) }
}

pub fn Trip.advance(edit self) {
  claim advances_rightly(old @now, @now)

  if @now.is_over() { return }
  was_towing = @now.bicycle.cart() is not none
  @forget_future()
  @now.advance()
  if @now.tick % ticks_per_minute == 0 { @minutes.push(Frozen.of(@now)) }
  if was_towing and (@now.tick % ticks_per_minute == 0 or @now.bicycle.cart() is none) {
    @forecast = foresee(@now)
  }
}

// Goes to the start of a minute that she has lived through. Any later minute takes her to the
// moment that she left, which she can return to until she gives an order or the clock moves.
pub fn Trip.travel_to(edit self, minute: Int) {
  departure = @departure else @now
  @departure = departure
  @now = if minute < @minutes.size { @minutes[max(minute, 0)] } else { departure }
  @forecast = foresee(@now)
}

fn Trip.forget_future(edit self) {
  @minutes.truncate(@now.tick / ticks_per_minute + 1)
  @departure = none
}

pub fn Trip.expected_errata(self) -> List<Erratum> {
  claim is_exact_slip(result, @edition.claims(), @forecast.record.map(entry => entry.event))

  errata(@edition.claims(), @forecast.order())
}

// There's no slip until noon, and then it goes by the record and not by the forecast.
pub fn Trip.slip(self) -> List<Erratum>? {
  claim (result is none) == (@now.tick < noon)
  claim if result is some(slip) {
    is_exact_slip(slip, @edition.claims(), @now.record.map(entry => entry.event))
  }

  if @now.is_over() { errata(@edition.claims(), @now.order()) } else { none }
}

fn foresee(now: Morning) -> Morning {
  var ahead = copy now, idle = 0
  while not ahead.is_over() and not ahead.is_settled() {
    idle = if ahead.bicycle.is_moving() { 0 } else { idle + 1 }
    if idle > patience and ahead.bicycle.cart() is not none {
      ahead.obey(:let_go) catch _ { panic("she can always let go before noon") }
    }

    ahead.advance()
  }

  ahead
}
