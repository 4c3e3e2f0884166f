// The historian's trip to the morning: where she is in it, where she has been, and what's to come.
import ./book { Erratum, errata, is_exact_slip }
import ./diary { Diary, Given, blank_diary }
import ./editions { Edition }
import ./forecast { Forecast, foresee }
import ./laws {
  advances_rightly, fits_times, is_past_of, is_refused, nobody_jumps, obeys_rightly,
  records_honestly,
}
import ./morning { Morning, Order }
import ./story { Event, beats_per_minute, noon }
import ./town { points }

pub type Trip {
  pub readonly edition: Edition,
  // A demonstration takes its orders from the edition's par morning, and isn't the player's own.
  pub readonly is_demonstration: Bool,
  pub readonly now: Morning,
  pub readonly forecast: Forecast,
  pub readonly diary: Diary = blank_diary,
  // The morning as it was at the start of each minute, from nine o'clock on.
  minutes: List<Frozen<Morning>>,
  // The moment that she left, if she has gone back and done nothing since.
  departure: Morning? = none,
}
  // The slip is about this edition's morning, wherever she has been in it.
  claim every event: Event { @now.events.has(event) == @edition.events().has(event) }
  claim every method { @edition == old @edition }
  // Taking over ends a demonstration, and nothing turns her morning into one.
  claim every method except [take_over] { @is_demonstration == old @is_demonstration }
  // In her morning, any order that's new is hers. `resume` has carry_out give the old ones again.
  claim every method except [carry_out] {
    old @is_demonstration or every given in @diary.orders {
      not given.is_demonstrated or (old @diary.orders).has(given)
    }
  }
  // Only rewinding can take anything out of the record, or move anyone more than a step.
  claim every method except [travel_to] {
    records_honestly(old @now, @now) and nobody_jumps(old @now, @now)
  }
  claim is_past_of(@now, @departure else @now)
  claim are_minutes_of(@minutes, @departure else @now)
  claim every given in @diary.orders { given.beat < noon }
  // The diary says where she is, and how far she can come forward.
  claim @diary.until == (@departure else @now).beat
  claim @now.beat
    == if @diary.rewound_to is some(minute) { minute * beats_per_minute } else { @diary.until }

spec fn are_minutes_of(minutes: [Frozen<Morning>], latest: Morning) -> Bool {
  minutes.size == latest.beat / beats_per_minute + 1 and every minute in 0..minutes.size {
    minutes[minute].beat == minute * beats_per_minute and is_past_of(minutes[minute], latest)
  }
}

// The orders that she keeps by going on from where she is.
spec fn standing(diary: Diary) -> [Given] {
  minute = diary.rewound_to else return diary.orders
  diary.orders.filter(given => given.beat < minute * beats_per_minute)
}

spec fn meddles_in(orders: [Given]) -> Int {
  orders.count(given => given.order is :block | :ring | :tow)
}

pub fn Trip.new(edition: Edition, is_demonstration: Bool = false) -> Trip {
  claim result.is_demonstration == is_demonstration
  claim result.edition == edition and result.now.beat == 0 and result.now.record.is_empty()
  claim result.now.rang_at is none and result.meddles() == 0
  claim every walker in result.now.walkers { walker.stone == walker.actor.home.stone() }

  now = Morning(edition.events())
  Trip { edition, is_demonstration, forecast: foresee(now), minutes: [Frozen.of(now)], now }
}

// Lives a kept morning again. It's none if no game could have written the diary.
pub fn Trip.resume(edition: Edition, diary: Diary) -> Trip? {
  claim if result is some(trip) { trip.edition == edition and trip.diary == diary }
  claim if result is some(trip) { not trip.is_demonstration }

  var trip = Trip(edition)
  for given in diary.orders {
    if given.order is :ride_to(stone) and stone >= points.size { return none }
    while trip.now.beat < given.beat { trip.live_beat() }
    trip.carry_out(given.order, given.is_demonstrated) catch _ { return none }
  }

  while trip.now.beat < diary.until { trip.live_beat() }
  trip.look_ahead()
  if diary.rewound_to is some(minute) { trip.travel_to(minute) }
  if trip.diary == diary { trip } else { none }
}

pub fn Trip.obey(edit self, order: Order) {
  proved require not @is_demonstration
  claim if fails { identical(self, old self) } else { obeys_rightly(old @now, @now, order) }
  claim if succeeds {
    @diary.orders
      == standing(old @diary) + [Given { beat: @now.beat, order, is_demonstrated: false }]
  }

  claim fails == is_refused(old @now, order)
  claim @meddles()
    == old @meddles() + if succeeds and order is :block | :ring | :tow { 1 } else { 0 }

  was_only_riding = @now.bicycle.stance == :riding
  @carry_out(order, is_demonstrated: false)

  // Merely riding about changes nothing for the town, and a held key does that many times a second.
  if not (was_only_riding and order is :ride_to(_) | :follow(_)) { @look_ahead() }
}

// Gives the par morning's order for this beat, if it has one. It's called just before the clock
// moves, so a demonstration that has been rewound gives its orders again.
pub fn Trip.take_cue(edit self) -> Order? {
  proved require @is_demonstration
  claim @diary.orders == match result {
    some(order) => standing(old @diary) + [Given { beat: @now.beat, order, is_demonstrated: true }]
    none => old @diary.orders
  }

  beat = @now.beat
  order = try @edition.par_morning().first_where(cue => cue.beat == beat)?.order
  @carry_out(order, is_demonstrated: true) catch _ { panic("no order of a par morning is refused") }
  @look_ahead()
  order
}

// Hands her the bicycle. The orders so far stay in the diary, but for any that she has rewound.
pub fn Trip.take_over(edit self) {
  proved require @is_demonstration and @now.beat < noon
  claim not @is_demonstration
  claim identical(@now, old @now) and identical(@forecast, old @forecast)
  claim @diary.orders == standing(old @diary) and @meddles() == old @meddles()
  claim @diary.until == @now.beat

  @forget_future()
  @is_demonstration = false
}

fn Trip.carry_out(edit self, order: Order, is_demonstrated: Bool) {
  claim if succeeds {
    @diary.orders == standing(old @diary) + [Given { beat: @now.beat, order, is_demonstrated }]
  }

  @now.obey(order)
  @forget_future()
  @diary.orders.push(Given { beat: @now.beat, order, is_demonstrated })
}

pub fn Trip.advance(edit self) {
  claim advances_rightly(old @now, @now)
  claim @diary.orders
    == if old @now.beat == noon { old @diary.orders } else { standing(old @diary) }
  claim @meddles() == old @meddles()

  if @now.is_over() { return }
  was_holding_cart = @now.is_holding_cart()
  @live_beat()

  // The forecast supposed that she would let it go.
  if was_holding_cart { @look_ahead() }
}

fn Trip.live_beat(edit self) {
  proved require @now.beat < noon

  @forget_future()
  @now.advance()
  @diary.until = @now.beat
  if @now.beat % beats_per_minute == 0 { @minutes.push(Frozen.of(@now)) }
}

// Goes to the start of a minute that she has lived through. Any later minute takes her to the
// moment that she left, which she can return to until she gives an order or the clock moves.
// Returns whether the morning has changed. It can in the same beat, if she gave an order in that.
pub fn Trip.travel_to(edit self, minute: Int) -> ignorable Bool {
  spec latest = old (@departure else @now)
  claim @now.beat == min(max(minute, 0) * beats_per_minute, latest.beat)
  claim is_past_of(@now, latest) and @departure == latest
  claim @diary.orders == old @diary.orders
  claim result == (@now.beat != old @now.beat or standing(@diary) != standing(old @diary))

  (beat, orders) = (@now.beat, @standing_orders())
  departure = @departure else @now
  @departure = departure
  @diary.rewound_to = if minute < @minutes.size { max(minute, 0) } else { none }
  @now = if @diary.rewound_to is some(start) { @minutes[start] } else { departure }
  @look_ahead()
  @now.beat != beat or @standing_orders() != orders
}

// Of two moments on the way to a third, the earlier is on the way to the later.
proof fn pasts_agree(first: Morning, second: Morning, latest: Morning) {
  require is_past_of(first, latest) and is_past_of(second, latest) and first.beat <= second.beat
  claim is_past_of(first, second)
}

fn Trip.forget_future(edit self) {
  prove every minute in 0..=@now.beat / beats_per_minute { is_past_of(@minutes[minute], @now) } by {
    pasts_agree(@minutes[minute], @now, @departure else @now)
  }

  // This runs in every beat, so it copies the orders only if some may have to go.
  if @diary.rewound_to is not none { @diary.orders = @standing_orders() }
  @minutes.truncate(@now.beat / beats_per_minute + 1)
  @departure = none
  @diary.until = @now.beat
  @diary.rewound_to = none
}

// The orders in the morning as it now stands, which leaves out any that she has rewound. A minute
// starts before any order that was given in its first beat.
pub fn Trip.standing_orders(self) -> List<Given> {
  claim result == standing(@diary)

  @diary.orders.filter(given => @diary.rewound_to is none or given.beat < @now.beat)
}

pub fn Trip.meddles(self) -> Int {
  claim result == meddles_in(standing(@diary))

  @standing_orders().count(given => given.order.is_meddle())
}

// Whether it's a morning that she has taken over, in which an order of the demonstration's stands.
pub fn Trip.earns_nothing(self) -> Bool {
  claim result
    == (not @is_demonstration and any given in standing(@diary) { given.is_demonstrated })

  not @is_demonstration and @standing_orders().any(given => given.is_demonstrated)
}

// Whether she has reached noon with an empty slip, by no orders but her own.
pub fn Trip.is_won(self) -> Bool {
  // That goes for the whole diary. No order is given at noon, so there every one of them stands.
  claim if result {
    every given in @diary.orders { not given.is_demonstrated }
  }

  // Her empty slip is never refused without the warning, and never credited in spite of it.
  claim if not @is_demonstration and @slip() == some([]) { result == not @earns_nothing() }

  not @is_demonstration and @slip() == some([]) and not @earns_nothing()
}

pub fn Trip.expected_errata(self) -> List<Erratum> {
  claim is_exact_slip(result, @edition.claims(), @forecast.outcome.record)

  errata(@edition.claims(), @forecast.outcome.record)
}

// There's no slip until noon, and then it goes by the record and not by the forecast.
pub fn Trip.slip(self) -> List<Erratum>? {
  claim (result is none) == (@now.beat < noon)
  claim if result is some(slip) { is_exact_slip(slip, @edition.claims(), @now.record) }

  // The slip never passes a claim that the clock belies.
  claim if result is some(slip) {
    every line in 0..@edition.claims().size {
      slip.any(erratum => erratum.line == line) or fits_times(@edition.claims()[line], @now.record)
    }
  }

  // Nor does it say to read "after" unless the clock agrees.
  claim if result is some(slip) {
    every erratum in slip {
      if erratum.fault == :reversed and @edition.claims()[erratum.line] is :before(first, second) {
        fits_times(:before(second, first), @now.record)
      }
    }
  }

  if @now.is_over() { errata(@edition.claims(), @now.record) } else { none }
}

fn Trip.look_ahead(edit self) { @forecast = foresee(@now) }
