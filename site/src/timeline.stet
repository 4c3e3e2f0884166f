// A chart of who waits for whom. Dragging across it goes back in time.
import icons { Icon }
import ./art/figures { Portrait, color, emblem }
import ./current
import ./lanes { Chart, Legend, hours_height, knot, legends, spans }
import ./layout { least_spread_width }
import ./morning { Happening, Morning }
import ./play
import ./presses
import ./story { beats_per_minute, clock_time, noon }
import ./walker { Walker }

var window_width = Window.size().0

task follow_window {
  loop {
    await Window.wait_for(["resize"])
    @window_width = Window.size().0
  }
}

// The chart isn't measured. Its names are placed for the least width that app.css can leave it, and
// spread out with their marks if it's wider.
live chart = Chart {
  width: F64(least_chart_width(@window_width)),
  lanes: current.trip.forecast.outcome.walkers.size,
}

// Under the map, the chart has the window's width but for the cast's names and the margins. Beside
// the map, it has what those leave of the text's leaf at its narrowest.
const names_and_margins = 150
const narrowest_window = 320
const least_chart_beside_map = 225

fn least_chart_width(window: Int) -> Int {
  if window >= least_spread_width { return least_chart_beside_map }
  max(window, narrowest_window) - names_and_margins
}

live lane_height = @chart.lane_height()

fn middle_of(lane: Int) -> Int { @chart.middle_of(lane) }
fn spread(pixels: F64) -> F64 { (pixels * 100.0 / @chart.width).round_to(2) }
fn percent(beat: Int) -> F64 { (F64(beat) * 100.0 / F64(noon)).round_to(2) }

pub view Timeline() {
  live forecast = current.trip.forecast.outcome
  var is_dragging = false

  // A drag would otherwise go on behind a dialog.
  task end_drag {
    restart on presses.dialog_changes

    @is_dragging = false
  }

  // A finger may be here only to scroll the page, so the handlers wait for it to move sideways.
  fn scrub(event: PointerEvent) {
    if not @is_dragging { return }
    minute = event.x / event.width * F64(noon / beats_per_minute)
    play.travel_to(minute.round().to_int_clamped(0, noon / beats_per_minute))
  }

  <figure class="timeline">
    <div class="cast" style.padding-top="{hours_height}px">
      for walker in @forecast.walkers key walker.actor {
        <button
          class="plain"
          style.height="{@lane_height}px"
          aria-label="Follow the {walker.actor.title}"
          disabled={not current.takes_orders}
          on.click={play.give(:follow(walker.actor))}
        >
          <Portrait actor={walker.actor}/>
          {walker.actor.title}
        </button>
      }
    </div>
    <svg
      id="lanes"
      height={hours_height + @forecast.walkers.size * @lane_height}
      role="img"
      aria-label="The morning from nine until noon"
      on.pointerdown={
        @is_dragging = event.button == 0
        if not event.touch { scrub(event) }
      }
      on.pointermove={if not event.touch or event.dx.abs() > event.dy.abs() { scrub(event) }}
      on.pointerup={@is_dragging = false}
      on.pointercancel={@is_dragging = false}
    >
      <rect class="past" y="17" width="{percent(current.now.beat)}%" height="100%"/>
      <Hours/>
      <Lanes forecast={@forecast}/>
      <rect class="now" x="{percent(current.now.beat)}%" y="15" width="2" height="100%"/>
      <Meetings forecast={@forecast}/>
    </svg>
    <figcaption>
      <span class="key traveling">"on the way"</span>
      <span class="key waiting">"kept waiting"</span>
      <span class="end">"Drag back to rewind."</span>
    </figcaption>
  </figure>
}

view Hours() {
  for hour in 0..=3 {
    beat = hour * 60 * beats_per_minute
    <rect class="hour" x="{percent(beat)}%" y="15" width="1" height="100%"/>
    <text class="hour-name" x="{percent(beat)}%" y="11">
      if hour == 3 { "noon" } else { {clock_time(beat)} }
    </text>
  }
}

view Lanes(forecast: Morning) {
  for lane, walker in forecast.walkers key walker.actor {
    <Lane forecast={forecast} walker={walker} lane={lane}/>
  }
}

// All the lines are drawn first, so that none runs over a mark or a name.
view Meetings(forecast: Morning) {
  // These keep one order, so that a change in the forecast slides them along.
  live placed = legends(forecast, @chart).sorted_by(legend => Int(legend.event))

  for legend in @placed {
    happening = forecast.happening(legend.event) else continue
    <Ties forecast={forecast} happening={happening} legend={legend}/>
  }
  for legend in @placed {
    happening = forecast.happening(legend.event) else continue
    <Meeting forecast={forecast} happening={happening} legend={legend}/>
  }
}

view Lane(forecast: Morning, walker: Walker, lane: Int) {
  <g
    data-actor={walker.actor.name}
    fill={color(walker.actor)}
    transform="translate(0 {middle_of(lane)})"
  >
    for i, span in spans(forecast, walker) key i {
      thickness = match span.activity {
        :traveling => 4
        :waiting => 1
        :engaged => 10
      }
      <rect
        class="span {span.activity.name}"
        x="{percent(span.from)}%"
        width="{percent(span.to - span.from)}%"
        y={F64(thickness) / -2.0}
        height={thickness}
      />
    }
  </g>
}

view Ties(forecast: Morning, happening: Happening, legend: Legend) {
  live tied = knot(forecast, happening)

  <g class="ties" style.translate="{percent(happening.beat)}% 0">
    <path d="M0 {middle_of(@tied.top)}V{middle_of(@tied.bottom)}"/>
    for lane, walker in forecast.walkers key lane {
      if happening.event.needs().has(walker.actor) {
        <circle class="guest" cy={middle_of(lane)} r="2.5"/>
      }
    }
    if legend.is_adrift() {
      y = F64(middle_of(@tied.lane))
      <line class="leader" y1={y} x2="{spread(legend.offset.x)}%" y2={y + legend.offset.y}/>
    }
  </g>
}

view Meeting(forecast: Morning, happening: Happening, legend: Legend) {
  <g
    class="meeting"
    class.happened={happening.beat <= current.now.beat}
    style.translate="{percent(happening.beat)}% 0"
  >
    <g transform="translate(0 {middle_of(knot(forecast, happening).lane)})">
      <circle r="9"/>
      <Icon name={emblem(happening.event)} x="-6" y="-6" width="12" height="12"/>
      <text
        class.before={legend.offset.x < 0.0}
        x="{spread(legend.offset.x)}%"
        y={legend.offset.y + 4.0}
      >
        {happening.event.title}
      </text>
    </g>
  </g>
}
