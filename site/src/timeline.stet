// A chart of who waits for whom. Dragging across it goes back in time.
import icons { Icon }
import ./art/figures { Portrait, color, emblem }
import ./lanes { knot, spans }
import ./morning { Happening, Morning }
import ./play
import ./story { clock_time, noon, ticks_per_minute }
import ./walker { Walker }

// These are in pixels. A small cast gets roomier lanes.
const hours_height = 21
live lane_height = (200 / play.trip.forecast.walkers.size - 1).clamp(21, 44)

fn middle_of(lane: Int) -> Int { hours_height + lane * @lane_height + @lane_height / 2 }
fn percent(tick: Int) -> F64 { (F64(tick) * 100.0 / F64(noon)).round_to(2) }

pub view Timeline() {
  live forecast = play.trip.forecast
  var is_dragging = false

  // A finger may be here only to scroll the page, so the handlers wait for it to move sideways.
  fn scrub(event: PointerEvent) {
    if not @is_dragging { return }
    minute = event.x / event.width * F64(noon / ticks_per_minute)
    play.travel_to(minute.round().to_int_clamped(0, noon / ticks_per_minute))
  }

  <figure class="timeline">
    <div class="cast" style.padding-top="{hours_height}px">
      for walker in @forecast.walkers key walker.actor {
        <button
          class="plain"
          style.height="{@lane_height}px"
          aria-label="Follow the {walker.actor.title}"
          disabled={not play.takes_orders}
          on.click={play.give(:follow(walker.actor))}
        >
          <Portrait actor={walker.actor}/>
          {walker.actor.title}
        </button>
      }
    </div>
    <svg
      id="lanes"
      height={hours_height + @forecast.walkers.size * @lane_height}
      role="img"
      aria-label="The morning from nine until noon"
      on.pointerdown={
        @is_dragging = event.button == 0
        if not event.touch { scrub(event) }
      }
      on.pointermove={if not event.touch or event.dx.abs() > event.dy.abs() { scrub(event) }}
      on.pointerup={@is_dragging = false}
      on.pointercancel={@is_dragging = false}
    >
      <rect class="past" y="17" width="{percent(play.now.tick)}%" height="100%"/>
      <Hours/>
      <Lanes forecast={@forecast}/>
      <rect class="now" x="{percent(play.now.tick)}%" y="15" width="2" height="100%"/>
    </svg>
    <figcaption>
      <span class="key traveling">"on the way"</span>
      <span class="key waiting">"kept waiting"</span>
      <span class="end">"Drag back to rewind."</span>
    </figcaption>
  </figure>
}

view Hours() {
  for hour in 0..=3 {
    tick = hour * 60 * ticks_per_minute
    <rect class="hour" x="{percent(tick)}%" y="15" width="1" height="100%"/>
    <text class="hour-name" x="{percent(tick)}%" y="11">
      if hour == 3 { "noon" } else { {clock_time(tick)} }
    </text>
  }
}

view Lanes(forecast: Morning) {
  for lane, walker in forecast.walkers key walker.actor {
    <Lane forecast={forecast} walker={walker} lane={lane}/>
  }

  // These keep one order, so that a change in the forecast slides them along.
  for event in forecast.events {
    if forecast.happening(event) is some(happening) {
      <Meeting forecast={forecast} happening={happening}/>
    }
  }
}

view Lane(forecast: Morning, walker: Walker, lane: Int) {
  <g
    data-actor={walker.actor.name}
    fill={color(walker.actor)}
    transform="translate(0 {middle_of(lane)})"
  >
    for i, span in spans(forecast, walker) key i {
      thickness = match span.activity {
        :traveling => 4
        :waiting => 1
        :engaged => 10
      }
      <rect
        class="span {span.activity.name}"
        x="{percent(span.from)}%"
        width="{percent(span.to - span.from)}%"
        y={F64(thickness) / -2.0}
        height={thickness}
      />
    }
  </g>
}

view Meeting(forecast: Morning, happening: Happening) {
  live tied = knot(forecast, happening)
  live is_late = percent(happening.tick) > 66.0

  <g
    class="meeting"
    class.happened={happening.tick <= play.now.tick}
    style.translate="{percent(happening.tick)}% 0"
  >
    <path d="M0 {middle_of(@tied.top)}V{middle_of(@tied.bottom)}"/>
    for lane, walker in forecast.walkers key lane {
      if happening.event.needs().has(walker.actor) {
        <circle class="guest" cy={middle_of(lane)} r="2.5"/>
      }
    }
    <g transform="translate(0 {middle_of(@tied.lane)})">
      <circle r="9"/>
      <Icon name={emblem(happening.event)} x="-6" y="-6" width="12" height="12"/>
      <text class.before={@is_late} x={if @is_late { -11 } else { 11 }} y="-5">
        {happening.event.title}
      </text>
    </g>
  </g>
}
