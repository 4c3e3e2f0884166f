// What a morning has to keep to, for the claims in morning.stet and trip.stet. These read only
// fields and the story's tables, so that they can't share a slip with the code that they judge.
import ./morning { Happening, Morning }
import ./story { Event }
import ./walker { Walker, attends_rightly, is_free }

// What's in the record stays there, and anything new has all that it needs standing in its square.
pub spec fn records_honestly(before: Morning, after: Morning) -> Bool {
  before.record.size <= after.record.size
    and (every i in 0..before.record.size { after.record[i] == before.record[i] })
    and every i in before.record.size..after.record.size {
      after.record[i].tick == after.tick and has_gathered(after.walkers, after.record[i].event)
    }
}

pub spec fn has_gathered(walkers: [Walker], event: Event) -> Bool {
  every actor in event.needs() {
    any i in 0..walkers.size {
      walkers[i].actor == actor and walkers[i].stone == event.place.stone()
    }
  }
}

// The record has only this morning's events, none of them twice, in the order of their times.
pub spec fn is_chronicle(record: [Happening], events: [Event], now: Int) -> Bool {
  every j in 0..record.size {
    events.has(record[j].event) and record[j].tick <= now and every i in 0..j {
      record[i].event != record[j].event and record[i].tick <= record[j].tick
    }
  }
}

// Everyone that an event needs is in town, and nobody has a double to stand in for them.
pub spec fn is_cast(walkers: [Walker], events: [Event]) -> Bool {
  (every j in 0..walkers.size {
    every i in 0..j { walkers[i].actor != walkers[j].actor }
  })
    and every event in events {
      every actor in event.needs() {
        any i in 0..walkers.size { walkers[i].actor == actor }
      }
    }
}

// Their errands are just the events that need them and haven't happened.
pub spec fn has_errands_left(walker: Walker, events: [Event], record: [Happening]) -> Bool {
  every event: Event {
    walker.errands.has(event)
      == (events.has(event) and event.needs().has(walker.actor) and not is_recorded(record, event))
  }
}

spec fn is_recorded(record: [Happening], event: Event) -> Bool {
  any i in 0..record.size { record[i].event == event }
}

// Everyone that it needs is standing in its square, with nothing to do first.
pub spec fn is_due(walkers: [Walker], event: Event, tick: Int) -> Bool {
  every actor in event.needs() {
    any i in 0..walkers.size {
      walkers[i].actor == actor and awaits(walkers[i], event, tick)
    }
  }
}

pub spec fn awaits(walker: Walker, event: Event, tick: Int) -> Bool {
  walker.errands.first() == event and walker.stone == event.place.stone() and is_free(walker, tick)
}

// Once everyone has moved, each is either left alone or takes part in the event that they awaited.
pub spec fn may_attend(before: Walker, after: Walker, tick: Int) -> Bool {
  after == before
    or (before.errands.first() is some(event)
      and awaits(before, event, tick)
      and attends_rightly(before, after, event, tick))
}
