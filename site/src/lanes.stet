// Each actor's morning as a row of spans, for the timeline.
import ./morning { Happening, Morning }
import ./story { Actor, noon, ticks_per_minute }
import ./walker { Walker }

pub type Activity = traveling | waiting | engaged
pub data Span { activity: Activity, from: Int, to: Int }

// The morning is one that has run its course, such as a forecast.
pub fn spans(morning: Morning, walker: Walker) -> List<Span> {
  var found = List<Span>(), free_at = walker.sets_out
  for happening in morning.record {
    arrival = happening.arrivals.first_where(it => it.actor == walker.actor) else continue
    ends_at = min(happening.tick + happening.event.minutes * ticks_per_minute, noon)
    found.push(Span { activity: :traveling, from: free_at, to: arrival.tick })
    found.push(Span { activity: :waiting, from: arrival.tick, to: happening.tick })
    found.push(Span { activity: :engaged, from: happening.tick, to: ends_at })
    free_at = ends_at
  }

  // Noon finds them on the way to an event, or still waiting for it.
  if not walker.errands.is_empty() {
    arrived_at = walker.arrived_at else noon
    found.push(Span { activity: :traveling, from: free_at, to: arrived_at })
    found.push(Span { activity: :waiting, from: arrived_at, to: noon })
  }

  found
}

// An event is marked on the lane of whoever came last, since that's who decided its time.
pub data Knot { top: Int, bottom: Int, lane: Int }

pub fn knot(morning: Morning, happening: Happening) -> Knot {
  first = happening.arrivals[0].actor
  last = happening.arrivals[happening.arrivals.size - 1].actor
  Knot {
    top: lane_of(morning, first),
    bottom: lane_of(morning, last),
    lane: lane_of(morning, happening.latecomer() else first),
  }
}

fn lane_of(morning: Morning, actor: Actor) -> Int {
  morning.walkers.find_where(walker => walker.actor == actor)
    else panic("an event's actors are all in the cast")
}
