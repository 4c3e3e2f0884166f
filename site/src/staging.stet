// Where each walker is drawn, and in what attitude.
import ./morning { Morning }
import ./point { Point, at }
import ./story { Actor, beats_per_minute }
import ./town { is_square, points }
import ./walker { Walker, stride }

const elbow_room = 27.0
const figure_radius = 22.0
const surprise_beats = 3 * beats_per_minute

pub type Mood = dawdling | walking | hurrying | surprised | stuck | waiting | engaged | towed | done

pub data Pose { key actor: Actor, point: Point, faces_left: Bool, mood: Mood }

pub fn poses(morning: Morning) -> List<Pose> {
  morning.walkers.map(walker => Pose {
    actor: walker.actor,
    point: position(morning, walker),
    faces_left: looks_at(morning, walker).x < points[walker.stone].x,
    mood: mood(morning, walker),
  })
}

fn position(morning: Morning, walker: Walker) -> Point {
  here = points[walker.stone]
  if morning.bicycle.cart() == walker.actor { return here }
  if walker.effort > 0 and walker.route.first() is some(next) {
    return here.toward(points[next], F64(walker.effort) / F64(stride))
  }

  // Those who are standing together make a row, so that each can be seen.
  row = morning.walkers.filter(
    other => other.stone == walker.stone
      and is_square(other.stone)
      and (other.route.is_empty() or other.is_busy(morning.beat))
  )
  place = row.find_where(other => other.actor == walker.actor) else return here
  here + at((F64(place) - F64(row.size - 1) / 2.0) * elbow_room, 0.0)
}

fn looks_at(morning: Morning, walker: Walker) -> Point {
  if morning.bicycle.cart() == walker.actor { return points[morning.bicycle.stone] }
  points[walker.route.get(2) else walker.goal()]
}

fn mood(morning: Morning, walker: Walker) -> Mood {
  beat = morning.beat
  if morning.bicycle.cart() == walker.actor { return :towed }
  if beat < walker.sets_out { return :dawdling }
  if beat < walker.busy_until { return :engaged }
  if walker.errands.is_empty() { return :done }
  if walker.route.is_empty() { return :waiting }
  if walker.is_stuck { return :stuck }
  if walker.turned_at is some(then) and beat - then < surprise_beats { return :surprised }
  if walker.is_hurried(beat) { :hurrying } else { :walking }
}

pub table remark(mood: Mood) -> Str? {
  :dawdling  => "z z"
  :hurrying  => "»»"
  :surprised => "!"
  :stuck     => "!?"
  :waiting   => "…"
  else       => none
}

pub fn Mood.is_moving(self) -> Bool { self is :walking | :hurrying | :surprised | :towed }

// Who's drawn at a point on the map, if anyone is.
pub fn actor_at(morning: Morning, point: Point) -> Actor? {
  var found: Actor? = none, least = figure_radius
  for pose in poses(morning) {
    distance = (pose.point - at(0.0, 16.0)).distance(point)
    if distance < least and pose.mood != :done and pose.mood != :towed {
      found = pose.actor
      least = distance
    }
  }

  found
}
