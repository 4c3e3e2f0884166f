// The whole town at one moment, and how it gets to the next.
import ./routes { Stone }
import ./story { Actor, Event, noon }
import ./walker { Walker, walks_rightly }

// An event that has happened, with when each of those it needed had got there.
pub data Happening { key event: Event, tick: Int, arrivals: List<Arrival> }
pub data Arrival { actor: Actor, tick: Int }

pub type Morning {
  pub readonly events: List<Event>,
  pub readonly walkers: List<Walker>,
  pub readonly tick: Int = 0,
  // What has happened so far, in order.
  pub readonly record: List<Happening> = [],
}
  claim 0 <= @tick <= noon
  // No event happens before the people and things that it needs have arrived.
  claim every method { records_honestly(old self, self) }

// What's in the record stays there, and anything new has all that it needs standing in its square.
spec fn records_honestly(before: Morning, after: Morning) -> Bool {
  before.record.size <= after.record.size
    and (every i in 0..before.record.size { after.record[i] == before.record[i] })
    and every i in before.record.size..after.record.size {
      after.record[i].tick == after.tick and has_gathered(after.walkers, after.record[i].event)
    }
}

spec fn has_gathered(walkers: [Walker], event: Event) -> Bool {
  every actor in event.needs() {
    any i in 0..walkers.size {
      walkers[i].actor == actor and walkers[i].stone == event.place.stone()
    }
  }
}

// Nine o'clock, with just the actors that these events need.
pub fn Morning.new(wanted: [Event]) -> Morning {
  claim result.record.is_empty()

  events = Event.all.filter(event => wanted.has(event))
  cast = Actor.all.filter(actor => events.any(event => event.needs().has(actor)))
  Morning { events, walkers: cast.map(actor => Walker(actor, events)) }
}

pub fn Morning.is_over(self) -> Bool { @tick == noon }

pub fn Morning.order(self) -> List<Event> { @record.map(happening => happening.event) }

pub fn Morning.happening(self, event: Event) -> Happening? {
  @record.first_where(happening => happening.event == event)
}

pub fn Morning.walker(self, actor: Actor) -> Walker? {
  @walkers.first_where(walker => walker.actor == actor)
}

// Moves everyone on by a tick, and then holds any events that are ready.
pub fn Morning.advance(edit self) {
  if @is_over() { return }
  @tick += 1
  move_everyone(edit @walkers, @tick, none)
  hold_events(@events, @tick, edit @walkers, edit @record)
}

fn move_everyone(edit walkers: List<Walker>, tick: Int, barrier: Stone?) {
  claim walkers.size == old walkers.size
  claim every i in 0..walkers.size { walks_rightly((old walkers)[i], walkers[i], tick, barrier) }

  for edit walker in walkers { walker.walk(tick, barrier) }
}

fn hold_events(
  events: [Event],
  tick: Int,
  edit walkers: List<Walker>,
  edit record: List<Happening>,
) {
  claim nobody_moves(old walkers, walkers)
  claim old record.size <= record.size
  claim every i in 0..old record.size { record[i] == (old record)[i] }
  claim every i in old record.size..record.size {
    record[i].tick == tick and has_gathered(walkers, record[i].event)
  }

  for event in events {
    if not is_ready(walkers, event, tick) { continue }
    record.push(Happening { event, tick, arrivals: arrivals(walkers, event, tick) })
    for edit walker in walkers {
      if event.needs().has(walker.actor) { walker.attend(event, tick) }
    }
  }
}

spec fn nobody_moves(before: [Walker], after: [Walker]) -> Bool {
  before.size == after.size and every i in 0..after.size {
    after[i].actor == before[i].actor and after[i].stone == before[i].stone
  }
}

fn is_ready(walkers: [Walker], event: Event, tick: Int) -> Bool {
  claim if result { has_gathered(walkers, event) }

  event.needs().all(actor => {
    walkers.any(walker => walker.actor == actor and walker.is_waiting_for(event, tick))
  })
}

fn arrivals(walkers: [Walker], event: Event, tick: Int) -> List<Arrival> {
  walkers
    .filter(walker => event.needs().has(walker.actor))
    .map(walker => Arrival { actor: walker.actor, tick: walker.arrived_at else tick })
}

// Who kept the others waiting, unless the event needs only one.
pub fn Happening.latecomer(self) -> Actor? {
  if @arrivals.size < 2 { return none }
  @arrivals.max_by(arrival => arrival.tick)?.actor
}
