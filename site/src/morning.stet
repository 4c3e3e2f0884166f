// The whole town at one moment, and how it gets to the next.
import ./bicycle { Bicycle }
import ./laws {
  advances_rightly, can_be_hitched, has_errands_left, has_gathered, is_cast, is_chronicle, is_due,
  is_recorded, is_refused, may_attend, moves_rightly, nobody_jumps, obeys_rightly, records_honestly,
  rings_rightly,
}
import ./routes { Stone }
import ./story { Actor, Event, beats_per_minute, is_in_table_order, noon }
import ./town { is_square, points }
import ./walker { Walker, attends_rightly }

// How far the bell carries, and how near a cart has to be to hitch it, in the map's units.
pub const earshot = 80.0
pub const reach = 48.0

const bell_rest = 2 * beats_per_minute

// All that the player can do. `let_go` opens a blocked street, or unhitches a cart.
pub type Order = ride_to(Stone) | follow(Actor) | block | ring | tow | let_go
pub type Refusal = too_wide | still_ringing | no_cart | too_late

// These are the orders that count against par.
pub fn Order.is_meddle(self) -> Bool { self is :block | :ring | :tow }

// An order that's planned for a certain beat, as each of a par morning's is.
pub data Cue { beat: Int, order: Order }

pub fn Cue.new(beat: Int, order: Order) -> Cue { Cue { beat, order } }

// An event that has happened, with when each of those it needed had got there.
pub data Happening { key event: Event, beat: Int, arrivals: List<Arrival> }
pub data Arrival { actor: Actor, beat: Int }

pub type Morning {
  pub readonly events: List<Event>,
  pub readonly walkers: List<Walker>,
  pub readonly bicycle: Bicycle = Bicycle(),
  pub readonly rang_at: Int? = none,
  pub readonly beat: Int = 0,
  // What has happened so far, in order.
  pub readonly record: List<Happening> = [],
}
  claim 0 <= @beat <= noon
  // No event happens before the people and things that it needs have arrived.
  claim every method { records_honestly(old self, self) }
  claim is_chronicle(@record, @events, @beat)
  claim is_in_table_order(@events) and is_cast(@walkers, @events)
  claim every walker in @walkers { has_errands_left(walker, @events, @record) }
  claim every method { @events == old @events and nobody_jumps(old self, self) }

// Nine o'clock, with just the actors that these events need.
pub fn Morning.new(wanted: [Event]) -> Morning {
  claim result.beat == 0 and result.record.is_empty() and result.rang_at is none
  claim every event: Event { result.events.has(event) == wanted.has(event) }
  claim every walker in result.walkers { walker.stone == walker.actor.home.stone() }

  events = Event.all.filter(event => wanted.has(event))
  Morning { events, walkers: cast_of(events) }
}

fn cast_of(events: [Event]) -> List<Walker> {
  proved require is_in_table_order(events)
  claim is_cast(result, events)
  claim every walker in result {
    walker.stone == walker.actor.home.stone() and has_errands_left(walker, events, [])
  }

  cast = Actor.all.filter(actor => events.any(event => event.needs().has(actor)))
  prove cast.all_distinct(actor => actor)
  prove every event in events {
    every actor in event.needs() { cast.has(actor) }
  }

  cast.map(actor => Walker(actor, events))
}

pub fn Morning.is_over(self) -> Bool { @beat == noon }

// Whether everything has happened that's going to.
pub fn Morning.is_settled(self) -> Bool {
  claim if result {
    every event in @events { is_recorded(@record, event) }
  }

  proof pigeonhole(@record, happening => happening.event, @events)
  @record.size == @events.size
}

pub fn Morning.happening(self, event: Event) -> Happening? {
  claim match result {
    some(found) => found.event == event and @record.has(found)
    none => every happening in @record { happening.event != event }
  }

  @record.first_where(happening => happening.event == event)
}

pub fn Morning.walker(self, actor: Actor) -> Walker? {
  claim match result {
    some(found) => found.actor == actor and @walkers.has(found)
    none => every walker in @walkers { walker.actor != actor }
  }

  @walkers.first_where(walker => walker.actor == actor)
}

pub fn Morning.can_ring(self) -> Bool { @rang_at is not some(beat) or @beat >= beat + bell_rest }

// The nearest cart within reach that's still wanted somewhere.
pub fn Morning.cart_in_reach(self) -> Actor? {
  claim match result {
    some(cart) => any walker in @walkers {
      walker.actor == cart and can_be_hitched(walker, @bicycle.stone)
    }
    none => every walker in @walkers { not can_be_hitched(walker, @bicycle.stone) }
  }

  here = points[@bicycle.stone]
  carts = @walkers.filter(walker => {
    walker.actor.is_cart
      and not walker.errands.is_empty()
      and points[walker.stone].distance(here) <= reach
  })

  carts.min_by(cart => points[cart.stone].distance(here))?.actor
}

// Whether a cart is hitched, and neither it nor the bicycle is going anywhere.
pub fn Morning.is_holding_cart(self) -> Bool {
  cart = @walker(@bicycle.cart() else return false) else return false
  not @bicycle.is_moving() and cart.pulled_to(@bicycle.stone) is none
}

pub fn Morning.obey(edit self, order: Order) {
  claim if fails { identical(self, old self) } else { obeys_rightly(old self, self, order) }
  claim fails == is_refused(old self, order)

  if @is_over() { fail Refusal.too_late }
  match order {
    :ride_to(stone) => @bicycle.ride_to(stone)
    :follow(actor) => @follow(actor)
    :block if is_square(@bicycle.stone) => fail Refusal.too_wide
    :block => @bicycle.block()
    :ring if not @can_ring() => fail Refusal.still_ringing
    :ring => @ring()
    :tow => @bicycle.hitch(@cart_in_reach() else fail Refusal.no_cart)
    :let_go => @bicycle.let_go()
  }
}

fn Morning.follow(edit self, actor: Actor) {
  if @walker(actor) is some(walker) { @bicycle.ride_to(walker.stone, following: actor) }
}

fn Morning.ring(edit self) {
  claim rings_rightly(old self, self)

  @rang_at = @beat
  for edit walker in @walkers {
    hears = points[walker.stone].distance(points[@bicycle.stone]) <= earshot
    if hears and not walker.actor.is_cart { walker.hurry(@beat) }
  }
}

// Moves everyone on by a beat, and then holds any events that are ready.
pub fn Morning.advance(edit self) {
  claim advances_rightly(old self, self)

  if @is_over() { return }
  @beat += 1
  if @bicycle.following is some(actor) { @follow(actor) }
  @bicycle.roll()
  move_everyone(edit @walkers, @beat, @bicycle)
  hold_events(@events, @beat, edit @walkers, edit @record)
  if @has_delivered() { @bicycle.let_go() }
}

// Whether the towed cart has just reached its errand, or is done with it.
fn Morning.has_delivered(self) -> Bool {
  cart = @walker(@bicycle.cart() else return false) else return false
  cart.arrived_at == @beat or cart.errands.is_empty()
}

fn move_everyone(edit walkers: List<Walker>, beat: Int, bicycle: Bicycle) {
  claim walkers.size == old walkers.size
  claim every i in 0..walkers.size {
    moves_rightly((old walkers)[i], walkers[i], beat, bicycle, bicycle.stone)
  }

  for edit walker in walkers {
    if bicycle.cart() == walker.actor {
      walker.trail(bicycle.stone, beat)
    } else {
      walker.walk(beat, bicycle.barrier())
    }
  }
}

fn hold_events(
  events: [Event],
  beat: Int,
  edit walkers: List<Walker>,
  edit record: List<Happening>,
) {
  proved require is_in_table_order(events) and is_cast(walkers, events)
  proved require is_chronicle(record, events, beat - 1)
  proved require every walker in walkers { has_errands_left(walker, events, record) }
  claim is_chronicle(record, events, beat)
  claim every walker in walkers { has_errands_left(walker, events, record) }
  claim every event in events { not is_due(walkers, event, beat) }
  claim walkers.size == old walkers.size
  claim every i in 0..walkers.size { may_attend((old walkers)[i], walkers[i], beat) }
  claim old record.size <= record.size
  claim every i in 0..old record.size { record[i] == (old record)[i] }
  claim every i in old record.size..record.size {
    record[i].beat == beat and has_gathered(walkers, record[i].event)
  }

  for done, event in events {
    invariant is_chronicle(record, events, beat) and is_cast(walkers, events)
    invariant every walker in walkers { has_errands_left(walker, events, record) }
    invariant every earlier in events[..done] { not is_due(walkers, earlier, beat) }
    invariant walkers.size == old walkers.size
    invariant every i in 0..walkers.size { may_attend((old walkers)[i], walkers[i], beat) }
    invariant old record.size <= record.size
    invariant every i in 0..old record.size { record[i] == (old record)[i] }
    invariant every i in old record.size..record.size {
      record[i].beat == beat and has_gathered(walkers, record[i].event)
    }

    invariant every i in old record.size..record.size { events[..done].has(record[i].event) }

    if is_ready(walkers, event, beat) { hold(event, beat, edit walkers, edit record) }
  }
}

fn hold(event: Event, beat: Int, edit walkers: List<Walker>, edit record: List<Happening>) {
  claim record.size == old record.size + 1
  claim every i in 0..old record.size { record[i] == (old record)[i] }
  claim record[old record.size].event == event and record[old record.size].beat == beat
  claim walkers.size == old walkers.size
  claim every i in 0..walkers.size {
    if event.needs().has((old walkers)[i].actor) {
      attends_rightly((old walkers)[i], walkers[i], event, beat)
    } else {
      walkers[i] == (old walkers)[i]
    }
  }

  record.push(Happening { event, beat, arrivals: arrivals(walkers, event, beat) })
  for edit walker in walkers {
    if event.needs().has(walker.actor) { walker.attend(event, beat) }
  }
}

fn is_ready(walkers: [Walker], event: Event, beat: Int) -> Bool {
  claim result == is_due(walkers, event, beat)

  event.needs().all(actor => {
    walkers.any(walker => walker.actor == actor and walker.is_waiting_for(event, beat))
  })
}

fn arrivals(walkers: [Walker], event: Event, beat: Int) -> List<Arrival> {
  walkers
    .filter(walker => event.needs().has(walker.actor))
    .map(walker => Arrival { actor: walker.actor, beat: walker.arrived_at else beat })
}

// Who kept the others waiting, unless the event needs only one.
pub fn Happening.latecomer(self) -> Actor? {
  if @arrivals.size < 2 { return none }
  @arrivals.max_by(arrival => arrival.beat)?.actor
}
