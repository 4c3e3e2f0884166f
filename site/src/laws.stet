// What a morning has to keep to, for the claims in morning.stet and trip.stet. These go by fields,
// the story and the map, so that they don't share a mistake with the code that they judge.
import ./bicycle { Bicycle }
import ./book { Claim }
import ./morning { Happening, Morning, Order, earshot, reach }
import ./routes { Stone }
import ./story { Event, beats_per_minute, noon }
import ./town { is_square, points }
import ./walker {
  Walker, attends_rightly, hurries_rightly, is_free, steps_fairly, trails_rightly, walks_rightly,
}

// All that a beat does. Everyone moves, and then every event that's due is held.
pub spec fn advances_rightly(before: Morning, after: Morning) -> Bool {
  if before.beat == noon { return after == before }

  after.beat == before.beat + 1
    and after.rang_at == before.rang_at
    and barrier_of(after.bicycle) == barrier_of(before.bicycle)
    and (after.bicycle.stance == before.bicycle.stance or after.bicycle.stance == :riding)
    and after.walkers.size == before.walkers.size
    and (every i in 0..after.walkers.size {
      spends_beat(
        before.walkers[i],
        after.walkers[i],
        after.beat,
        before.bicycle,
        after.bicycle.stone,
      )
    })
    and records_honestly(before, after)
    and every event in after.events { not is_due(after.walkers, event, after.beat) }
}

// The bicycle moves first, so a cart is drawn toward the stone that it has `ridden_to`.
pub spec fn spends_beat(
  before: Walker,
  after: Walker,
  beat: Int,
  bicycle: Bicycle,
  ridden_to: Stone,
) -> Bool {
  any moved: Walker {
    moves_rightly(before, moved, beat, bicycle, ridden_to) and may_attend(moved, after, beat)
  }
}

pub spec fn moves_rightly(
  before: Walker,
  after: Walker,
  beat: Int,
  bicycle: Bicycle,
  ridden_to: Stone,
) -> Bool {
  if bicycle.stance == :towing(before.actor) { return trails_rightly(before, after, ridden_to) }
  walks_rightly(before, after, beat, barrier_of(bicycle))
}

// Just when an order is refused. Short of noon, the hour has nothing to do with it.
pub spec fn is_refused(morning: Morning, order: Order) -> Bool {
  morning.beat == noon or match order {
    :block => is_square(morning.bicycle.stone)
    :ring => morning.rang_at is some(then) and morning.beat - then < 2 * beats_per_minute
    :tow => every walker in morning.walkers { not can_be_hitched(walker, morning.bicycle.stone) }
    :ride_to(_) | :follow(_) | :let_go => false
  }
}

// It's a cart that's still wanted somewhere, and is within reach.
pub spec fn can_be_hitched(walker: Walker, bicycle: Stone) -> Bool {
  walker.actor.is_cart and not walker.errands.is_empty() and is_within(reach, walker.stone, bicycle)
}

// What an order does. Only the bell touches the townspeople, and no order moves the clock.
pub spec fn obeys_rightly(before: Morning, after: Morning, order: Order) -> Bool {
  (was, now) = (before.bicycle, after.bicycle)
  after.beat == before.beat
    and after.record == before.record
    and after.rang_at == (if order == :ring { some(before.beat) } else { before.rang_at })
    and now.stone == was.stone
    and (order == :ring or after.walkers == before.walkers)
    and match order {
      :block => now.stance == :blocking
      :let_go => now.stance == :riding
      :tow => any walker in before.walkers {
        now.stance == :towing(walker.actor) and can_be_hitched(walker, was.stone)
      }
      :ring => now == was and rings_rightly(before, after)
      :ride_to(_) => rides_off(was, now)
      :follow(actor) => if before.walkers.any(walker => walker.actor == actor) {
        rides_off(was, now)
      } else {
        now == was
      }
    }
}

spec fn rides_off(before: Bicycle, after: Bicycle) -> Bool {
  after.stance == if before.stance == :blocking { :riding } else { before.stance }
}

// The bell hurries the people who can hear it, and nobody else.
pub spec fn rings_rightly(before: Morning, after: Morning) -> Bool {
  after.walkers.size == before.walkers.size and every i in 0..after.walkers.size {
    walker = before.walkers[i]
    if is_within(earshot, walker.stone, before.bicycle.stone) and not walker.actor.is_cart {
      hurries_rightly(walker, after.walkers[i], before.beat)
    } else {
      after.walkers[i] == walker
    }
  }
}

spec fn is_within(range: F64, stone: Stone, bicycle: Stone) -> Bool {
  stone < points.size and bicycle < points.size and points[stone].distance(points[bicycle]) <= range
}

pub spec fn barrier_of(bicycle: Bicycle) -> Stone? {
  if bicycle.stance == :blocking { bicycle.stone } else { none }
}

// Nobody comes or goes, moves more than a step, or gets past the bicycle.
pub spec fn nobody_jumps(before: Morning, after: Morning) -> Bool {
  after.walkers.size == before.walkers.size and every i in 0..after.walkers.size {
    after.walkers[i].actor == before.walkers[i].actor
      and steps_fairly(before.walkers[i], after.walkers[i], barrier_of(before.bicycle))
  }
}

// What's in the record stays there, and anything new has all that it needs standing in its square.
pub spec fn records_honestly(before: Morning, after: Morning) -> Bool {
  before.record.size <= after.record.size
    and (every i in 0..before.record.size { after.record[i] == before.record[i] })
    and every i in before.record.size..after.record.size {
      after.record[i].beat == after.beat and has_gathered(after.walkers, after.record[i].event)
    }
}

pub spec fn has_gathered(walkers: [Walker], event: Event) -> Bool {
  every actor in event.needs() {
    any i in 0..walkers.size {
      walkers[i].actor == actor and walkers[i].stone == event.place.stone()
    }
  }
}

// The earlier morning has recorded just what the later one says had happened by then.
pub spec fn is_past_of(earlier: Morning, later: Morning) -> Bool {
  earlier.events == later.events
    and earlier.beat <= later.beat
    and earlier.record.size <= later.record.size
    and (every i in 0..earlier.record.size { later.record[i] == earlier.record[i] })
    and every i in earlier.record.size..later.record.size { later.record[i].beat > earlier.beat }
}

// The record has only this morning's events, none of them twice, in the order of their times.
// Those of one beat are in the table's order.
pub spec fn is_chronicle(record: [Happening], events: [Event], now: Int) -> Bool {
  every j in 0..record.size {
    events.has(record[j].event) and record[j].beat <= now and every i in 0..j {
      record[i].event != record[j].event and comes_first(record[i], record[j])
    }
  }
}

spec fn comes_first(a: Happening, b: Happening) -> Bool {
  a.beat < b.beat or (a.beat == b.beat and Int(a.event) < Int(b.event))
}

// Everyone that an event needs is in town, and nobody has a double to stand in for them.
pub spec fn is_cast(walkers: [Walker], events: [Event]) -> Bool {
  (every j in 0..walkers.size {
    every i in 0..j { walkers[i].actor != walkers[j].actor }
  })
    and every event in events {
      every actor in event.needs() {
        any i in 0..walkers.size { walkers[i].actor == actor }
      }
    }
}

// Their errands are just the events that need them and haven't happened.
pub spec fn has_errands_left(walker: Walker, events: [Event], record: [Happening]) -> Bool {
  every event: Event {
    walker.errands.has(event)
      == (events.has(event) and event.needs().has(walker.actor) and not is_recorded(record, event))
  }
}

pub spec fn is_recorded(record: [Happening], event: Event) -> Bool {
  any i in 0..record.size { record[i].event == event }
}

// Everyone that it needs is standing in its square, with nothing to do first.
pub spec fn is_due(walkers: [Walker], event: Event, beat: Int) -> Bool {
  every actor in event.needs() {
    any i in 0..walkers.size {
      walkers[i].actor == actor and awaits(walkers[i], event, beat)
    }
  }
}

pub spec fn awaits(walker: Walker, event: Event, beat: Int) -> Bool {
  walker.errands.first() == event and walker.stone == event.place.stone() and is_free(walker, beat)
}

// Once everyone has moved, each is either left alone or takes part in the event that they awaited.
pub spec fn may_attend(before: Walker, after: Walker, beat: Int) -> Bool {
  after == before
    or (before.errands.first() is some(event)
      and awaits(before, event, beat)
      and attends_rightly(before, after, event, beat))
}

// How a reader would check a claim, by the clock and without regard to the record's order.
pub spec fn fits_times(statement: Claim, record: [Happening]) -> Bool {
  match statement {
    :before(first, second) => is_recorded(record, first)
      and is_recorded(record, second)
      and every a in record {
        every b in record {
          if a.event == first and b.event == second { a.beat < b.beat }
        }
      }
    :absent(event) => not is_recorded(record, event)
  }
}

// People never wait for each other in a circle. The first event that hasn't happened is the next
// errand of everyone that it needs.
pub proof fn nobody_waits_in_a_circle(morning: Morning, next: Event) {
  require morning.events.has(next) and not is_recorded(morning.record, next)
  require every event in morning.events {
    Int(event) >= Int(next) or is_recorded(morning.record, event)
  }

  claim every walker in morning.walkers {
    if next.needs().has(walker.actor) { walker.errands.first() == next }
  }
}
