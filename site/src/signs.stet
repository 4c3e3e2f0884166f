// Where the map's signs go, and where everyone's name can go without covering them or another name.
import ./art/scenery { cartouche }
import ./labels { Patch, patch, width_of }
import ./morning { Morning }
import ./point { Point, at }
import ./staging { Pose, remark }
import ./story { Actor, Event, beats_per_minute }
import ./town { height, squares, width }

const fanfare_beats = 4 * beats_per_minute

pub fn sign_width(event: Event) -> F64 { 30.0 + F64(event.title.size) * 7.0 }

// An event's signboard is under its square, beside that of any other event there.
pub fn sign_point(event: Event, events: [Event]) -> Point {
  here = events.filter(other => other.place == event.place)
  shift = if here.size == 1 { 0.0 } else { sign_width(event) / 2.0 + 1.5 }
  event.place.point() + at(if here[0] == event { -shift } else { shift }, 25.0)
}

// The events that have only just happened.
pub fn fanfares(morning: Morning) -> List<Event> {
  morning.record.filter(it => morning.beat - it.beat < fanfare_beats).map(it => it.event)
}

pub fn fanfare_point(event: Event) -> Point { event.place.point() - at(0.0, 72.0) }

// `offset` is from the owner's feet to the middle of the name.
pub data NameTag { key actor: Actor, owner: Point, offset: Point }

const overhead = at(0.0, -50.0)
const name_height = 17.0

// Where a name may go, with the best places first: overhead, and otherwise near its owner.
const offsets: List<Point> = List
  .filled_by(31 * 31, i => overhead + at(F64(i % 31 - 15) * 10.0, F64(i / 31 - 12) * 9.0))
  .sorted_by(
    it => (it.distance(overhead) + it.distance(at(0.0, -20.0)) * 0.6).to_int_clamped(0, 999)
  )

const sheet = Patch { left: 0.0, top: 0.0, right: width, bottom: height }

// The names of the town, the river and the squares.
const lettering: List<Patch> = [patch(cartouche, 192.0, 56.0), patch(at(380.0, 250.0), 26.0, 116.0)]
  + squares.map(it => patch(it.point() + at(0.0, 45.0), width_of(it.title else "", 6.8), 18.0))

fn name_patch(actor: Actor, middle: Point) -> Patch {
  patch(middle, width_of(actor.title, 7.6), name_height)
}

pub fn name_tags(morning: Morning, poses: [Pose]) -> List<NameTag> {
  var taken = copy lettering, tags = List<NameTag>()
  for event in morning.events {
    taken.push(patch(sign_point(event, morning.events), sign_width(event), 21.0))
  }

  for event in fanfares(morning) { taken.push(patch(fanfare_point(event), 60.0, 60.0)) }
  for pose in poses {
    taken.push(patch(pose.point + at(0.0, -16.0), 24.0, 36.0))
    if remark(pose.mood) is not none { taken.push(patch(pose.point + at(25.0, -30.0), 25.0, 22.0)) }
  }

  for pose in poses {
    offset = offsets.first_where(
      it => name_patch(pose.actor, pose.point + it).is_clear(sheet, taken)
    ) else panic("there's room for nine names round any stone")
    taken.push(name_patch(pose.actor, pose.point + offset))
    tags.push(NameTag { actor: pose.actor, owner: pose.point, offset })
  }

  tags
}

// The nearest point of the name to its owner's head, unless it's plain whose name it is.
pub fn NameTag.tether(self) -> Point? {
  if @offset.distance(overhead) < 15.0 { return none }
  reach = width_of(@actor.title, 2.8)
  at(
    min(max(0.0, @offset.x - reach), @offset.x + reach),
    min(max(-36.0, @offset.y - 6.0), @offset.y + 6.0),
  )
}
