// The map, with everything that moves on it.
import browser
import icons { Icon }
import ./art/figures { Figure, Historian, color, emblem }
import ./art/plate { Plate }
import ./current
import ./layout { least_map_width }
import ./morning { Morning, earshot }
import ./play
import ./point { Point, at }
import ./routes { Stone }
import ./signs { NameTag, fanfare_point, fanfares, name_tags, sign_point, sign_width, top_of_head }
import ./staging { Pose, remark }
import ./story { Actor, Event, beats_per_minute }
import ./timekeeper
import ./town { height, points, width }

// On a phone, the map scrolls each time that the bicycle enters another band this many units wide.
const band_width = 100.0

// How many pixels a key scrolls it by.
const scroll_step = 60.0

// Scrolls the map a step to the left or right. Returns false if all of it is in view already.
pub fn scroll_map(is_leftward: Bool) -> Bool {
  frame = document.get_element_by_id("window") else panic("the map is always drawn")
  if frame.scroll_width <= frame.client_width { return false }

  // A smooth scroll would start over at each repeat of the key.
  frame.scroll_by(left: if is_leftward { -scroll_step } else { scroll_step }, behavior: :instant)
  true
}

pub view Stage() {
  live band = (points[current.now.bicycle.stone].x / band_width).round()

  // A phone shows only part of the map. It can be swiped, and scrolls as the bicycle moves on.
  task keep_bicycle_in_view {
    restart on @band

    await next_draw()
    (window_width, _) = Window.size()
    middle = (@band * band_width / width * F64(least_map_width)).to_int_clamped(0, 1000)
    Window.scroll("window", max(middle - window_width / 2, 0), 0)
  }

  <div class="frame" class.demonstration={current.trip.is_demonstration}>
    if current.trip.is_demonstration { <p class="ribbon">"Demonstration"</p> }
    <div id="window" role="img" aria-label="The town">
      <div class="stage" class.running={timekeeper.is_running}>
        <Plate/>
        <svg
          id="town"
          viewBox="0 0 {width} {height}"
          role="presentation"
          on.click={play.head_for(at(event.x, event.y) * (width / event.width))}
        >
          <Scene morning={current.now}/>
        </svg>
      </div>
    </div>
    <p class="swipe-hint">
      <Icon name={icons.chevrons_left}/>
      "Swipe the map to see the rest"
      <Icon name={icons.chevrons_right}/>
    </p>
  </div>
}

view Scene(morning: Morning) {
  live poses = staging.poses(morning)
  live tags = name_tags(morning, @poses)
  live shows_pencil_mark = current.trip.edition == :notes
    and current.takes_orders
    and morning.beat < pencil_mark_until
    and morning.bicycle.stance == :riding

  for walker in morning.walkers key walker.actor {
    <Trail actor={walker.actor} route={walker.route}/>
  }
  for event in morning.events {
    <Signboard
      event={event}
      events={morning.events}
      has_happened={morning.happening(event) is not none}
    />
  }
  if @shows_pencil_mark { <PencilMark/> }
  <Workings/>
  for pose in @poses { <Townsfolk pose={pose}/> }
  <Rider/>
  for event in fanfares(morning) { <Fanfare event={event}/> }
  for tag in @tags {
    if tag.tether() is some(end) { <Tether tag={tag} end={end}/> }
  }
  for tag in @tags { <Name tag={tag}/> }
}

fn path_along(route: [Stone]) -> Text {
  if route.is_empty() { "" } else { "M" + route.map(stone => points[stone].pair()).join("L") }
}

// Each actor's trail has a track of its own, and at this spacing they all fit on a street's paving.
const tracks: Int = Actor.all.size
const track_spacing = 1.1

// Actors who are neighbors in the table get tracks this far apart. It has no factor in common with
// `tracks`, or else two would share one.
const track_stride = 4

// The way that someone means to go. It's shifted across and down alike, so that several can share a
// street whether it runs east or south.
view Trail(actor: Actor, route: List<Stone>) {
  live shift = F64(Int(actor) * track_stride % tracks - tracks / 2) * track_spacing

  // It's drawn from the far end, so that its dots stay put as it gets shorter.
  <path
    class="trail"
    data-actor={actor.name}
    stroke={color(actor)}
    transform="translate({@shift} {@shift})"
    d={path_along(route.reversed())}
  />
}

// Names an event under the square where it's to be held.
view Signboard(event: Event, events: List<Event>, has_happened: Bool) {
  live half_width = sign_width(event) / 2.0

  <g
    class="signboard"
    class.happened={has_happened}
    transform="translate({sign_point(event, events).pair()})"
  >
    <rect x={-@half_width} y="-10" width={@half_width * 2.0} height="20" rx="10"/>
    <Icon name={emblem(event)} x={6.0 - @half_width} y="-6.5" width="13" height="13"/>
    <text x="8" y="4.5">{event.title}</text>
  </g>
}

// Marks an event that has just happened, since the player is usually looking somewhere else.
view Fanfare(event: Event) {
  <g transform="translate({fanfare_point(event).pair()})">
    <g class="fanfare">
      <circle class="rays" r="31"/>
      <circle class="medal" r="21"/>
      <Icon name={emblem(event)} x="-13" y="-13" width="26" height="26"/>
    </g>
  </g>
}

view Townsfolk(pose: Pose) {
  <Placed
    point={pose.point}
    class="townsfolk {pose.mood.name}"
    class.moving={pose.mood.is_moving()}
    data-actor={pose.actor.name}
  >
    <ellipse class="shadow" cy="4" rx="12" ry="3.5"/>
    <g class="body" class.left={pose.faces_left}>
      if pose.mood == :hurrying { <path class="dash" d="M-12-20h-9M-12-14h-13M-12-8h-8"/> }
      <Figure actor={pose.actor}/>
    </g>
    if remark(pose.mood) is some(words) {
      <g class="remark" transform="translate(10 17)">
        <path d="M8-58h14q5 0 5 5v6q0 5-5 5h-7l-6 5v-5q-6 0-6-5v-6q0-5 5-5z"/>
        <text x="15" y="-45.5">{words}</text>
      </g>
    }
  </Placed>
}

// A name that has had to move far is tied to its owner's head.
view Tether(tag: NameTag, end: Point) {
  <Placed point={tag.owner} class="name-tag">
    <path stroke={color(tag.actor)} d="M{top_of_head.pair()}L{end.pair()}"/>
  </Placed>
}

view Name(tag: NameTag) {
  <Placed point={tag.owner} class="name-tag">
    <text class="name" x={tag.offset.x} y={tag.offset.y + 4.0} fill={color(tag.actor)}>
      {tag.actor.title}
    </text>
  </Placed>
}

// The Messenger gets past the mark just before 9:19, and from where she starts it's a ride of two
// minutes. So it goes at 9:15, while there's still time to follow it.
const pencil_mark_until = 15 * beats_per_minute

// Shows a new player where to begin, by circling the middle bridge.
view PencilMark() {
  <g class="pencil" transform="translate(385 328)">
    <path d="M-20-19c-34 8-26 40 16 41s56-36 14-44q-22-3-40 10"/>
    <text y="-34">"Block here!"</text>
  </g>
}

// What the bicycle is doing to the town: its way ahead, its rope, and the sound of its bell.
view Workings() {
  live bicycle = current.now.bicycle
  live here = points[@bicycle.stone]

  if @bicycle.following is none and @bicycle.route.last() is some(destination) {
    <path class="way" d={path_along(@bicycle.route)}/>
    <circle class="destination" cx={points[destination].x} cy={points[destination].y} r="6"/>
  }
  if @bicycle.cart() is some(actor) and current.now.walker(actor) is some(cart) {
    <path
      class="rope"
      d="M{(@here - at(0.0, 8.0)).pair()}L{(points[cart.stone] - at(0.0, 8.0)).pair()}"
    />
  }
  if not current.now.can_ring() {
    <circle class="peal" cx={@here.x} cy={@here.y} r={earshot}/>
  }
}

view Rider() {
  live bicycle = current.now.bicycle

  <Placed point={points[@bicycle.stone]} class="rider" class.moving={@bicycle.is_moving()}>
    <ellipse class="halo" cy="2" rx="27" ry="11"/>
    <g class="body" class.left={@bicycle.faces_left}><Historian/></g>
    if @bicycle.stance == :blocking {
      <g class="barrier">
        <path class="trestle" d="M-23-8l-4 16M-23-8l4 16M23-8l-4 16M23-8l4 16"/>
        <rect x="-30" y="-10" width="60" height="9"/>
        <path class="stripes" d="M-29.5-5.5h59"/>
      </g>
    }
  </Placed>
}

// Its place is a style, so that the browser smooths the way from each beat to the next.
view Placed(point: Point, children: view(), ...g) {
  <g style.translate="{point.x.round_to(1)}px {point.y.round_to(1)}px" ...>children()</g>
}
