// Each actor's morning as a row of spans, for the timeline.
import ./labels { Patch, patch, width_of }
import ./morning { Happening, Morning }
import ./point { Point, at }
import ./story { Actor, Event, beats_per_minute, noon }
import ./walker { Walker }

pub type Activity = traveling | waiting | engaged
pub data Span { activity: Activity, from: Int, to: Int }

// The morning is one that has run its course, such as a forecast.
pub fn spans(morning: Morning, walker: Walker) -> List<Span> {
  var found = List<Span>(), free_at = walker.sets_out
  for happening in morning.record {
    arrival = happening.arrivals.first_where(it => it.actor == walker.actor) else continue
    ends_at = min(happening.beat + happening.event.minutes * beats_per_minute, noon)
    found.push(Span { activity: :traveling, from: free_at, to: arrival.beat })
    found.push(Span { activity: :waiting, from: arrival.beat, to: happening.beat })
    found.push(Span { activity: :engaged, from: happening.beat, to: ends_at })
    free_at = ends_at
  }

  // Noon finds them on the way to an event, or still waiting for it.
  if not walker.errands.is_empty() {
    arrived_at = walker.arrived_at else noon
    found.push(Span { activity: :traveling, from: free_at, to: arrived_at })
    found.push(Span { activity: :waiting, from: arrived_at, to: noon })
  }

  found
}

// An event is marked on the lane of whoever came last, since that's who decided its time.
pub data Knot { top: Int, bottom: Int, lane: Int }

pub fn knot(morning: Morning, happening: Happening) -> Knot {
  first = happening.arrivals[0].actor
  last = happening.arrivals[happening.arrivals.size - 1].actor
  Knot {
    top: lane_of(morning, first),
    bottom: lane_of(morning, last),
    lane: lane_of(morning, happening.latecomer() else first),
  }
}

fn lane_of(morning: Morning, actor: Actor) -> Int {
  morning.walkers.find_where(walker => walker.actor == actor)
    else panic("an event's actors are all in the cast")
}

// The size of the chart in pixels. The hours are written along its top.
pub data Chart { width: F64, lanes: Int }

pub const hours_height = 21

// A small cast gets roomier lanes.
pub fn Chart.lane_height(self) -> Int { (200 / @lanes - 1).clamp(21, 44) }

pub fn Chart.middle_of(self, lane: Int) -> Int {
  hours_height + lane * @lane_height() + @lane_height() / 2
}

fn Chart.x_of(self, beat: Int) -> F64 { F64(beat) * @width / F64(noon) }

// Where an event's name goes. `offset` is from its mark to the nearer end of the name, halfway up.
pub data Legend { key event: Event, offset: Point }

// These cover a mark, a tie with its dots, and a name, as timeline.stet draws them.
const mark_size = 19.0
const tie_width = 6.0
const name_height = 14.0
const letter_width = 6.0

// A name that needn't move starts just clear of its mark, and is just above its lane's line.
const beside = 11.0
const above_line = 10.0

// Names are written between the lanes, as near their marks as they can be without covering a mark,
// the line that ties its guests together, or another name.
pub fn legends(morning: Morning, chart: Chart) -> List<Legend> {
  var taken = List<Patch>(), ties = List<Patch>(), found = List<Legend>()
  for happening in morning.record {
    tied = knot(morning, happening)
    (top, bottom) = (F64(chart.middle_of(tied.top)), F64(chart.middle_of(tied.bottom)))
    taken.push(patch(mark_of(morning, happening, chart), mark_size, mark_size))
    ties.push(
      patch(
        at(chart.x_of(happening.beat), (top + bottom) / 2.0),
        tie_width,
        bottom - top + tie_width,
      )
    )
  }

  // Names stay under the hours, and may stick out a little past noon and the last lane's line.
  sheet = Patch {
    left: 0.0,
    top: 13.0,
    right: chart.width + 12.0,
    bottom: F64(chart.middle_of(chart.lanes - 1)) + 10.0,
  }

  for happening in morning.record {
    mark = mark_of(morning, happening, chart)
    offset = nearest_room(happening.event, mark, chart, sheet, taken, ties)
      else nearest_room(happening.event, mark, chart, sheet, taken, [])
      else panic("there's room for every name between the lanes")
    taken.push(name_patch(happening.event, mark, offset))
    found.push(Legend { event: happening.event, offset })
  }

  found
}

fn mark_of(morning: Morning, happening: Happening, chart: Chart) -> Point {
  at(chart.x_of(happening.beat), F64(chart.middle_of(knot(morning, happening).lane)))
}

fn name_patch(event: Event, mark: Point, offset: Point) -> Patch {
  width = width_of(event.title, letter_width)
  patch(
    mark + offset + at(if offset.x < 0.0 { -width / 2.0 } else { width / 2.0 }, 0.0),
    width,
    name_height,
  )
}

// A name slides away from its mark this many pixels at a time, and at most about as far as the
// narrowest chart is wide.
const slide_step = 4.0
const slide_steps = 40

// A name would rather slide a long way than leave its own lane, so each lane that it moves costs as
// much as sliding this many pixels.
const lane_cost = 80.0

// The gaps on the two sides of its own lane's line are 0 and 1 lanes down. Measuring from between
// them makes both cheap, and the upper one a little cheaper.
const cheapest_lanes_down = 0.4

// The cheapest place where the name is clear. With nine lanes, it can move up to eight either way.
fn nearest_room(
  event: Event,
  mark: Point,
  chart: Chart,
  sheet: Patch,
  taken: [Patch],
  ties: [Patch],
) -> Point? {
  var best: Point? = none, least = F64.infinity()
  for lanes_down in [0, 1, -1, 2, -2, 3, -3, 4, -4, 5, -5, 6, -6, 7, -7, 8, -8] {
    for step in 0..slide_steps {
      slide = F64(step) * slide_step
      cost = slide + (F64(lanes_down) - cheapest_lanes_down).abs() * lane_cost
      if cost >= least { break }
      for side in [1.0, -1.0] {
        offset = at(side * (beside + slide), F64(lanes_down * chart.lane_height()) - above_line)
        room = name_patch(event, mark, offset)
        if cost < least and room.is_clear(sheet, taken) and room.is_clear(sheet, ties) {
          (best, least) = (offset, cost)
        }
      }
    }
  }

  best
}

// Whether the name is so far from its mark that it needs a line to it. One step's slide doesn't,
// and nor does the gap under its line where the lanes are at their narrowest.
pub fn Legend.is_adrift(self) -> Bool {
  @offset.x.abs() > beside + slide_step or @offset.y.abs() > 12.0
}
