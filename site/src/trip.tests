import json
import ./editions { editions }
import ./meddling { Meddling, order_for }
import ./morning { Cue }
import ./point { at }
import ./routes { Stone }
import ./story { Actor, clock_time }
import ./town { Corner, nearest_stone }
import ./walkthroughs { events_in_turn, fork_opened_at, pass, ridden, watched }

fn at_the_bridge() -> Trip {
  var trip = Trip(:notes)
  trip.obey(:ride_to(nearest_stone(at(385.0, 328.0)))) catch _ { panic("she wouldn't ride") }
  pass(edit trip, 50)
  trip
}

test "the forecast changes as soon as she blocks the bridge, and again if she rides off" {
  var trip = at_the_bridge()
  expect events_in_turn(trip.forecast.outcome) == [:ban, :charter]
  trip.obey(:block)
  expect events_in_turn(trip.forecast.outcome) == [:charter, :ban] and trip.expected_errata() == []
  trip.obey(:ride_to(Corner.well.stone()))
  expect events_in_turn(trip.forecast.outcome) == [:ban, :charter]
}

test "going back undoes what she did since, and she can come forward until she acts" {
  var trip = at_the_bridge()
  trip.obey(:block)
  pass(edit trip, 255)
  trip.travel_to(3)
  expect trip.now.beat == 30 and events_in_turn(trip.forecast.outcome) == [:ban, :charter]
  trip.travel_to(99)
  expect trip.now.beat == 305 and events_in_turn(trip.forecast.outcome) == [:charter, :ban]

  trip.travel_to(10)
  trip.obey(:let_go)
  trip.travel_to(99)
  expect trip.now.beat == 100
  trip.travel_to(-5)
  expect trip.now == Trip(:notes).now
}

test "reaching into the future loses nothing, not even an order from this minute" {
  var trip = at_the_bridge()
  pass(edit trip, 3)
  trip.obey(:block)
  before = copy trip.now
  trip.travel_to(150)
  expect trip.now == before
}

test "the forecast follows a cart that she keeps hitched" {
  var trip = Trip(:proofs)
  trip.obey(:follow(:statue))
  pass(edit trip, 80)
  trip.obey(:tow)
  expect events_in_turn(trip.forecast.outcome).has(:unveiling)
  pass(edit trip, 1800)
  expect not events_in_turn(trip.now).has(:unveiling)
    and trip.forecast.outcome.record == trip.now.record
}

// Let go at 10:02, the Statue reaches the Cross just in time to be unveiled before the Writ.
test "while she stands with a cart, the marks are those that letting go would give" {
  var trip = Trip(:proofs)
  trip.obey(:follow(:statue))
  pass(edit trip, 80)
  trip.obey(:tow)
  trip.obey(:ride_to(Corner.pillory.stone()))
  pass(edit trip, 540)
  foretold = trip.expected_errata()
  trip.obey(:let_go)
  pass(edit trip, noon)
  expect trip.slip() == [Erratum { line: 1, fault: :reversed }] and trip.slip() == foretold
}

test "one ring at 11:01 brings the Wedding forward from 11:10 to 11:05" {
  var trip = Trip(:draft)
  trip.obey(:follow(:bishop))
  pass(edit trip, 1210)
  expect trip.forecast.outcome.happening(:wedding).map(it => clock_time(it.beat)) == "11:10"
  trip.obey(:ring)
  pass(edit trip, noon)
  expect trip.now.happening(:wedding).map(it => clock_time(it.beat)) == "11:05"
}

test "the Cannon, hitched at 11:05, comes loose at the Battery at 11:11 in place of 11:29" {
  var trip = Trip(:first)
  trip.obey(:follow(:cannon))
  pass(edit trip, 1250)
  salute = trip.forecast.outcome.happening(:salute) else panic("it's due before noon")
  expect salute.arrivals[1].actor == :cannon and clock_time(salute.arrivals[1].beat) == "11:29"

  trip.obey(:tow)
  trip.obey(:ride_to(Corner.battery.stone()))
  expect trip.now.bicycle.cart() == :cannon
  while trip.now.bicycle.cart() == :cannon and not trip.now.is_over() { trip.advance() }
  expect clock_time(trip.now.beat) == "11:11"
  expect trip.now.walker(:cannon)?.stone == Corner.battery.stone()
}

test "at any hour, a cart that's hitched follows her, and comes loose at its errand" {
  cart = each(Actor.statue, :cake, :cannon)
  var trip = Trip(:revised)
  trip.obey(:follow(cart))
  pass(edit trip, each(100, 500, 900, 1250))
  goal = trip.now.walker(cart)?.goal() else panic("every cart is in the cast")
  stones = trip.now.walker(cart)?.route.size else panic("every cart is in the cast")
  trip.obey(:tow)
  trip.obey(:ride_to(goal))

  // A stone takes two and a half beats. She starts up to four behind, and the rope draws at five.
  pass(edit trip, ((stones + 4 + 5) * 5).ceil_div(2))
  expect trip.now.walker(cart)?.stone == goal and trip.now.bicycle.cart() is none
}

test "there's no slip before noon" {
  var trip = Trip(:notes)
  pass(edit trip, 1799)
  expect trip.slip() is none
  pass(edit trip, 1)
  expect trip.slip() == [Erratum { line: 0, fault: :reversed }]
}

test "unless she's towing, the forecast is just what happens" (
  steps: List<(Meddling, u8)>,
  back: u8,
) {
  var trip = Trip(:revised)
  for (meddling, beats) in steps[..min(8, steps.size)] {
    _ = trip.obey(order_for(meddling)) catch _ {}
    pass(edit trip, beats)
  }

  if back < 128 { trip.travel_to(back) }
  if trip.now.bicycle.cart() is not none {
    _ = trip.obey(:let_go) catch _ {}
  }

  foretold = copy trip.forecast.outcome.record
  pass(edit trip, 1800)
  expect trip.now.record == foretold
}

fn places(morning: Morning, cart: Actor) -> (Stone, Stone?) {
  (morning.bicycle.stone, morning.walker(cart)?.stone)
}

// Whether she and the cart have stopped, judged by watching them for longer than a step takes.
fn have_stopped(morning: Morning, cart: Actor) -> Bool {
  var later = copy morning
  pass(edit later, 3)
  places(later, cart) == places(morning, cart)
}

type Haul = to_stone(u16) | short_of_errand(stones: u8)

test "wherever she tows a cart, the forecast is what happens if she lets go once both stop" (
  haul: Haul,
  beats: u8,
) {
  set_time_limit(120s)
  cart = each(Actor.statue, :cake, :cannon)
  var trip = Trip(:revised)
  trip.obey(:follow(cart))
  pass(edit trip, 80)
  trip.obey(:tow)
  route = trip.now.walker(cart)?.route else panic("every cart is in the cast")
  trip.obey(match haul {
    :to_stone(stone) => order_for(:ride(stone))
    :short_of_errand(stones) => :ride_to(route[route.size - 1 - stones % 6])
  })

  pass(edit trip, beats)

  (foretold, counted_on_it) =
    (copy trip.forecast.outcome.record, trip.forecast.counts_on_letting_go)
  while trip.now.bicycle.cart() == cart and not have_stopped(trip.now, cart) { trip.advance() }
  expect counted_on_it == (trip.now.bicycle.cart() == cart)
  trip.obey(:let_go)
  pass(edit trip, noon)
  expect trip.now.record == foretold
}

fn slip_if_the_fork_opens_at(beat: Int) -> (Int?, List<Erratum>?) {
  var trip = fork_opened_at(:notes, beat)
  foretold = trip.expected_errata()
  pass(edit trip, noon)
  expect trip.slip() == foretold
  (trip.now.happening(:ban)?.beat, trip.slip())
}

test "an event on the stroke of noon counts, and one a beat later doesn't" {
  expect slip_if_the_fork_opens_at(1533) == (1800, [])
  expect slip_if_the_fork_opens_at(1534) == (none, [Erratum { line: 0, fault: :missing(:ban) }])
}

test "a Ban that's cried in the same beat as the Charter is signed ties with it" {
  expect slip_if_the_fork_opens_at(224) == (491, [Erratum { line: 0, fault: :reversed }])
  expect slip_if_the_fork_opens_at(225) == (492, [Erratum { line: 0, fault: :tied }])
  expect slip_if_the_fork_opens_at(226) == (493, [])
}

type Step = meddle(Meddling) | wait(beats: u8) | travel(minutes_back: i8)
type Steps = List<Step> where it.size <= 24

// The model keeps no mornings. It notes each order with its beat, and lives them all through again.
fn relive(orders: [(Int, Order)], until: Int) -> Morning {
  var morning = Morning(Event.all)
  for (beat, order) in orders {
    while morning.beat < beat { morning.advance() }
    morning.obey(order) catch _ { panic("it was obeyed the first time") }
  }

  while morning.beat < until { morning.advance() }
  morning
}

test "however she goes back and forth, it's as if she had given only the orders that stand" (
  steps: Steps,
) {
  var trip = Trip(:revised)
  var orders = List<(Int, Order)>(), beat = 0
  var latest_orders = List<(Int, Order)>(), latest_beat = 0
  for step in steps {
    match step {
      :meddle(meddling) => {
        trip.obey(order_for(meddling)) catch _ { continue }
        orders.push((beat, order_for(meddling)))
        (latest_orders, latest_beat) = (orders, beat)
      }
      :wait(beats) => if beats > 0 and beat < 1800 {
        pass(edit trip, beats)
        beat = min(beat + beats, 1800)
        (latest_orders, latest_beat) = (orders, beat)
      }
      :travel(minutes_back) => {
        minute = beat / 10 - minutes_back
        trip.travel_to(minute)
        start = max(minute, 0) * 10
        beat = min(start, latest_beat)
        orders = latest_orders.filter(((given_at, _)) => given_at < start)
      }
    }

    expect trip.now == relive(orders, beat)
    expect trip.meddles() == orders.count(((_, order)) => order is :block | :ring | :tow)

    // Even while she tows, the forecast agrees with what has already happened.
    expect trip.forecast.outcome.record.filter(happening => happening.beat <= beat)
      == trip.now.record

    // Nor is it ever out of date.
    fresh = foresee(trip.now)
    expect trip.forecast.outcome.record == fresh.outcome.record
    expect trip.forecast.counts_on_letting_go == fresh.counts_on_letting_go
  }
}

fn Trip.take_step(edit self, step: Step) {
  match step {
    :meddle(meddling) => _ = @obey(order_for(meddling)) catch _ {}
    :wait(beats) => pass(edit self, beats)
    :travel(minutes_back) => @travel_to(@now.beat / 10 - minutes_back)
  }
}

fn Trip.come_back(self) -> Trip {
  diary = json.try_decode<Diary>(json.encode(@diary)) else panic("the diary can't be read")
  Trip.resume(@edition, diary) else panic("the diary can't be lived again")
}

test "a trip that's resumed after every step is the same as one that she never left" (
  edition: Edition,
  steps: Steps,
) {
  set_time_limit(120s)
  var stayed = Trip(edition), returned = Trip(edition)
  for step in steps {
    stayed.take_step(step)
    returned.take_step(step)
    returned = returned.come_back()
    expect returned.now == stayed.now and returned.minutes == stayed.minutes
    expect (returned.departure else returned.now) == (stayed.departure else stayed.now)
    expect returned.forecast.outcome.record == stayed.forecast.outcome.record
    expect returned.meddles() == stayed.meddles()
  }

  pass(edit stayed, noon)
  pass(edit returned, noon)
  expect returned.now.record == stayed.now.record and returned.slip() == stayed.slip()
}

test "an order in a minute's first beat is still ahead of her, if she left from that minute's start" {
  var trip = at_the_bridge()
  trip.obey(:block)
  trip.travel_to(5)
  trip = trip.come_back()
  expect trip.now.beat == 50 and trip.now.bicycle.stance == :riding
  trip.travel_to(6)
  expect trip.come_back().now.bicycle.stance == :blocking
  trip.travel_to(5)
  trip.advance()
  expect trip.come_back().now.bicycle.stance == :riding
}

test "a cart comes back hitched" {
  var trip = Trip(:proofs)
  trip.obey(:follow(:statue))
  pass(edit trip, 80)
  trip.obey(:tow)
  pass(edit trip, 33)
  expect trip.come_back().now == trip.now and trip.now.bicycle.cart() == :statue
}

test "a diary marks just a demonstration's orders, and one that has any is no win of hers" {
  is_demonstrated = each(false, true)
  (stone, mark) =
    (nearest_stone(at(385.0, 328.0)), if is_demonstrated { `,"is_cue":true` } else { "" })
  text = `{"orders":[{"tick":0,"order":{"ride_to":`
    + "{stone}}{mark}"
    + `},{"tick":30,"order":"block"}],"until":1800}`
  trip = Trip.resume(:notes, json.decode<Diary>(text)) else panic("the diary can't be lived again")
  expect trip.slip() == some([]) and trip.is_won() == not is_demonstrated
  expect json.encode(trip.diary) == text
}

test "no diary can make resuming panic" (edition: Edition, diary: Diary) {
  if Trip.resume(edition, diary) is some(trip) { expect trip.diary == diary }
}

// The model is a player who gave the par morning's orders herself, as far as the same beat.
fn imitated(edition: Edition, until: Int) -> Trip {
  ridden(edition, edition.par_morning().filter(cue => cue.beat < until), until: until)
}

fn Trip.cues(self) -> List<Cue> {
  @diary.orders.filter(given => given.is_demonstrated).map(given => Cue(given.beat, given.order))
}

test "a morning that's taken over goes on just as if she had given its orders, and gets no more" (
  edition: Edition,
  beats: u16,
  minutes_back: u8?,
  steps: Steps,
) {
  set_time_limit(120s)
  var taken = watched(edition, Int(beats) % noon)
  if minutes_back is some(back) { taken.travel_to(taken.now.beat / 10 - back) }
  var own = imitated(edition, taken.now.beat), cued_until = taken.now.beat
  taken.take_over()

  for step in [Step.travel(-99)] + steps + [Step.wait(255)] {
    before = copy own
    own.take_step(step)
    taken.take_step(step)
    taken = taken.come_back()
    if step is not :travel(_) and own.diary != before.diary {
      cued_until = min(cued_until, before.now.beat)
    }

    expect taken.now == own.now and taken.forecast.outcome.record == own.forecast.outcome.record
    expect taken.meddles() == own.meddles()
    expect taken.cues() == edition.par_morning().filter(cue => cue.beat < cued_until)
  }
}

test "a demonstration that's taken over after its last order empties the slip, but isn't her win" {
  edition = each(editions)
  var trip = watched(edition, noon - 1)
  trip.take_over()
  trip.advance()
  expect trip.slip() == some([]) and trip.meddles() == edition.par()
  expect not trip.is_won() and not trip.come_back().is_won()
}

// The first order of Reprint 1 is at 9:58.
test "it's her own morning again if she goes on from before its first order" {
  (minute, is_won) = each((0, true), (58, true), (59, false))
  var trip = watched(:reprint(1), 1200)
  rewinds_first = each(true, false)
  if rewinds_first { trip.travel_to(minute) }
  trip.take_over()
  if not rewinds_first { trip.travel_to(minute) }
  for cue in trip.edition.par_morning().filter(it => it.beat >= minute * 10) {
    pass(edit trip, cue.beat - trip.now.beat)
    trip.obey(cue.order)
  }

  pass(edit trip, noon)
  expect trip.slip() == some([]) and trip.is_won() == is_won
}
