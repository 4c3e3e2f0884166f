// One person or cart, on the way from errand to errand.
import ./routes { Stone, is_cut_off, is_shortest_open_route, is_step, is_step_toward, is_walk }
import ./story { Actor, Event, beats_per_minute, is_in_table_order }
import ./town { network, points }

// The effort that it takes to get from one stone to the next.
pub const stride = 100

// How many stones ahead a walker notices that the street is blocked.
const sight = 3

// The bell doubles a person's pace for this long.
pub const hurry_beats = 8 * beats_per_minute

pub const towing_pace = 40

// How many stones behind the bicycle a towed cart trails.
const rope_length = 4

// How near its errand she has to bring a cart, in the map's units.
const delivery_range = 35.0

pub type Walker {
  pub readonly actor: Actor,
  pub readonly stone: Stone,
  // The events that they have still to attend, and the way to the first of them.
  pub readonly errands: List<Event>,
  pub readonly route: List<Stone> = [],
  pub readonly effort: Int = 0,
  pub readonly sets_out: Int,
  pub readonly busy_until: Int = 0,
  pub readonly hurried_at: Int? = none,
  // When they got to their errand, if they're there.
  pub readonly arrived_at: Int? = none,
  // When they last turned back from a barrier, and whether they're at one with no way round.
  pub readonly turned_at: Int? = none,
  pub readonly is_stuck: Bool = false,
}
  claim @stone < network.links.size and is_walk(network, @stone, @route)
  claim match @errands.first() {
    some(errand) => (@route.last() else @stone) == errand.place.stone()
    none => @route.is_empty()
  }
  claim 0 <= @effort < stride
  claim is_in_table_order(@errands)

pub fn Walker.new(actor: Actor, events: [Event]) -> Walker {
  proved require is_in_table_order(events)
  claim result.actor == actor and result.stone == actor.home.stone()
  claim every event: Event {
    result.errands.has(event) == (events.has(event) and event.needs().has(actor))
  }

  claim result.sets_out == actor.sets_out * beats_per_minute and result.busy_until == 0
  claim has_usual_route(result)

  stone = actor.home.stone()
  errands = events.filter(event => event.needs().has(actor))
  route = usual_route(stone, errands)
  arrived_at: Int? = if route.is_empty() { 0 } else { none }
  Walker { actor, stone, errands, route, arrived_at, sets_out: actor.sets_out * beats_per_minute }
}

// Someone with no errands left stays where they are.
fn goal_of(errands: [Event], stone: Stone) -> Stone {
  if errands.first() is some(event) { event.place.stone() } else { stone }
}

// Nobody knows of a barrier until they see it, so they set out by the usual way.
fn usual_route(from: Stone, errands: [Event]) -> List<Stone> {
  network.route(from, goal_of(errands, from)) else panic("the town's streets all join up")
}

spec fn has_usual_route(walker: Walker) -> Bool {
  goal = walker.route.last() else walker.stone
  is_shortest_open_route(network, walker.stone, goal, none, walker.route)
}

pub fn Walker.goal(self) -> Stone { goal_of(@errands, @stone) }

pub fn Walker.is_busy(self, beat: Int) -> Bool { beat <= max(@sets_out, @busy_until) }

pub fn Walker.is_hurried(self, beat: Int) -> Bool {
  @hurried_at is some(then) and beat <= then + hurry_beats
}

pub fn Walker.is_waiting_for(self, event: Event, beat: Int) -> Bool {
  @errands.first() == event and @stone == event.place.stone() and not @is_busy(beat)
}

pub fn Walker.sees(self, barrier: Stone?) -> Bool {
  barrier is some(stone) and @route[..min(sight, @route.size)].has(stone)
}

// What a beat does to someone who's walking by themselves. This is the README's rule, with its own
// figures, and calls none of the code that it judges.
pub spec fn walks_rightly(before: Walker, after: Walker, beat: Int, barrier: Stone?) -> Bool {
  if not has_same_plans(before, after) or after.sets_out != before.sets_out { return false }

  stays = after.stone == before.stone and after.route == before.route
  stands = stays and after.effort == before.effort
  if not is_free(before, beat) { return stands }
  goal = before.route.last() else return stands

  // Someone who's blocked turns onto the shortest route that's open, and only waits if none is.
  if is_blocked(before, barrier) {
    turns = after.stone == before.stone
      and after.effort == 0
      and is_shortest_open_route(network, before.stone, goal, barrier, after.route)
    return turns or (stands and is_cut_off(network, before.stone, goal, barrier))
  }

  // Anyone else goes on along the route that they chose, at their pace.
  is_hurried = before.hurried_at is some(then) and beat <= then + 8 * beats_per_minute
  (stays or before.route == [after.stone] + after.route)
    and way_left(after) == way_left(before) - before.actor.pace * if is_hurried { 2 } else { 1 }
}

// They've set out, and no event is keeping them.
pub spec fn is_free(walker: Walker, beat: Int) -> Bool {
  walker.sets_out < beat and walker.busy_until < beat
}

spec fn is_blocked(walker: Walker, barrier: Stone?) -> Bool {
  any i in 0..min(3, walker.route.size) { barrier == walker.route[i] }
}

// In hundredths of a stone.
spec fn way_left(walker: Walker) -> Int { walker.route.size * 100 - walker.effort }

spec fn has_same_plans(before: Walker, after: Walker) -> Bool {
  after.actor == before.actor
    and after.errands == before.errands
    and after.busy_until == before.busy_until
    and after.hurried_at == before.hurried_at
}

// Nobody jumps, or walks through the bicycle.
pub spec fn steps_fairly(before: Walker, after: Walker, barrier: Stone?) -> Bool {
  after.stone == before.stone
    or (is_step(network, before.stone, after.stone) and barrier != after.stone)
}

pub fn Walker.walk(edit self, beat: Int, barrier: Stone?) {
  claim walks_rightly(old self, self, beat, barrier)
  claim steps_fairly(old self, self, barrier)

  // Nobody with somewhere to go stands idle in an open street.
  claim if is_free(old self, beat) and not old @route.is_empty() {
    way_left(self) < way_left(old self) or (barrier is some(stone) and old @route.has(stone))
  }

  @is_stuck = false
  if @is_busy(beat) or @route.is_empty() { return }
  if @sees(barrier) {
    @turn_from(barrier, beat)
    return
  }

  if @strain(@actor.pace * if @is_hurried(beat) { 2 } else { 1 }) { @step(beat) }
}

// The bell also gets someone out of the house early, but it doesn't cut an event short.
pub spec fn hurries_rightly(before: Walker, after: Walker, beat: Int) -> Bool {
  after == Walker { ..before, hurried_at: beat, sets_out: min(before.sets_out, beat) }
}

pub fn Walker.hurry(edit self, beat: Int) {
  claim hurries_rightly(old self, self, beat)

  @hurried_at = beat
  @sets_out = min(@sets_out, beat)
}

// Towing moves a cart no more than a step, and doesn't change its errands or put off its start.
// The step is on a shortest route to the bicycle, or to the errand if the bicycle is beside that.
pub spec fn trails_rightly(before: Walker, after: Walker, bicycle: Stone) -> Bool {
  goal = before.route.last() else before.stone
  target = if is_beside(bicycle, goal) { goal } else { bicycle }
  has_same_plans(before, after)
    and after.sets_out <= before.sets_out
    and steps_fairly(before, after, none)
    and (after.stone == before.stone or is_step_toward(network, before.stone, after.stone, target))
}

spec fn is_beside(a: Stone, b: Stone) -> Bool {
  a < points.size and b < points.size and points[a].distance(points[b]) < delivery_range
}

// A towed cart follows the bicycle, and rolls the last of the way if that's at the cart's errand.
pub fn Walker.trail(edit self, bicycle: Stone, beat: Int) {
  claim trails_rightly(old self, self, bicycle)

  @is_stuck = false
  @sets_out = min(@sets_out, beat)
  if @pulled_to(bicycle) is some(next) and @strain(towing_pace) {
    @stone = next
    @route = usual_route(@stone, @errands)
    @arrived_at = if @route.is_empty() { beat } else { none }
  }
}

// A towed cart's next stone, or none if the rope is slack. Its own route is no guide, since that
// may be a detour.
pub fn Walker.pulled_to(self, bicycle: Stone) -> Stone? {
  is_delivering = points[bicycle].distance(points[@goal()]) < delivery_range
  (target, slack) = if is_delivering { (@goal(), 0) } else { (bicycle, rope_length) }
  way = network.route(@stone, target) else panic("the town's streets all join up")
  if way.size > slack { way[0] } else { none }
}

// An event keeps them where they are for its minutes and no longer, and is then off their list.
pub spec fn attends_rightly(before: Walker, after: Walker, event: Event, beat: Int) -> Bool {
  after.actor == before.actor
    and after.stone == before.stone
    and after.errands == before.errands.filter(errand => errand != event)
    and after.sets_out == before.sets_out
    and after.hurried_at == before.hurried_at
    and after.busy_until == beat + event.minutes * beats_per_minute
    and has_usual_route(after)
}

// Takes part in the event that they were waiting for, and then thinks of the next.
pub fn Walker.attend(edit self, event: Event, beat: Int) {
  claim attends_rightly(old self, self, event, beat)

  @errands.retain(errand => errand != event)
  @busy_until = beat + event.minutes * beats_per_minute
  @route = usual_route(@stone, @errands)
  @effort = 0
  @arrived_at = if @route.is_empty() { beat } else { none }
}

fn Walker.turn_from(edit self, barrier: Stone?, beat: Int) {
  if network.route(@stone, @goal(), closed: barrier) is some(detour) {
    @route = detour
    @turned_at = beat
    @effort = 0
  } else {
    @is_stuck = true
  }
}

// Adds to the effort, and returns whether that's enough for a step.
fn Walker.strain(edit self, pace: Int) -> Bool {
  proved require 0 < pace <= stride

  @effort += pace
  if @effort < stride { return false }
  @effort -= stride
  true
}

fn Walker.step(edit self, beat: Int) {
  @stone = @route.remove(0)
  if @route.is_empty() { @arrived_at = beat }
}
