// Where the map's signs go, and where everyone's name can go without covering them or another name.
// Sizes are in the map's units, and follow what stage.stet and art/plate.stet draw.
import ./art/scenery { cartouche }
import ./labels { Patch, patch, width_of }
import ./morning { Morning }
import ./point { Point, at }
import ./staging { Pose, remark }
import ./story { Actor, Event, beats_per_minute }
import ./town { height, squares, width }

const fanfare_beats = 4 * beats_per_minute

// A signboard has room for its emblem and round ends, and then for each letter.
pub fn sign_width(event: Event) -> F64 { 30.0 + F64(event.title.size) * 7.0 }

// An event's signboard is under its square, beside that of any other event there.
pub fn sign_point(event: Event, events: [Event]) -> Point {
  here = events.filter(other => other.place == event.place)
  shift = if here.size == 1 { 0.0 } else { sign_width(event) / 2.0 + 1.5 }
  event.place.point() + at(if here[0] == event { -shift } else { shift }, 25.0)
}

// The events that have only just happened.
pub fn fanfares(morning: Morning) -> List<Event> {
  morning.record.filter(it => morning.beat - it.beat < fanfare_beats).map(it => it.event)
}

pub fn fanfare_point(event: Event) -> Point { event.place.point() - at(0.0, 72.0) }

// `offset` is from the owner's feet to the middle of the name.
pub data NameTag { key actor: Actor, owner: Point, offset: Point }

// These are from a figure's feet.
const overhead = at(0.0, -50.0)
pub const top_of_head = at(0.0, -36.0)
const chest = at(0.0, -20.0)

const name_height = 17.0
const name_letter_width = 7.6

// A name may go on any point of a grid round `overhead`. Its points are about half a name's height
// apart, and it has more rows below so that it's centered on the figure. signs.tests shows that it
// has room for all nine names on any stone.
const grid_step = at(10.0, 9.0)
const columns_each_side = 15
const rows_above = 12
const rows_below = 18

// Where a name may go, with the best places first.
const offsets: List<Point> = grid().sorted_by(offset => awkwardness(offset))

fn grid() -> List<Point> {
  var found = List<Point>()
  for row in -rows_above..=rows_below {
    for column in -columns_each_side..=columns_each_side {
      found.push(overhead + at(F64(column) * grid_step.x, F64(row) * grid_step.y))
    }
  }

  found
}

// The owner's pull is under 1, so that overhead is best. It makes a name that has to move go down
// beside its owner, rather than further up.
const pull_of_owner = 0.6

fn awkwardness(offset: Point) -> Int {
  (offset.distance(overhead) + offset.distance(chest) * pull_of_owner).to_int()
    else panic("the grid is small")
}

const sheet = Patch { left: 0.0, top: 0.0, right: width, bottom: height }

// What art/plate.stet's Lettering writes: the town's name in its frame, the river's name running
// down the river, and each square's name under it, in smaller letters than a person's.
const town_name = patch(cartouche, 192.0, 56.0)
const river_name = patch(at(380.0, 250.0), 26.0, 116.0)

const square_names: List<Patch> =
  squares.map(it => patch(it.point() + at(0.0, 45.0), width_of(it.title else "", 6.8), 18.0))

const lettering: List<Patch> = [town_name, river_name] + square_names

// These cover a signboard, a fanfare's rays, a figure, and the bubble beside its head.
fn sign_patch(event: Event, events: [Event]) -> Patch {
  patch(sign_point(event, events), sign_width(event), 21.0)
}

fn fanfare_patch(event: Event) -> Patch { patch(fanfare_point(event), 60.0, 60.0) }
fn figure_patch(pose: Pose) -> Patch { patch(pose.point + at(0.0, -16.0), 24.0, 36.0) }
fn remark_patch(pose: Pose) -> Patch { patch(pose.point + at(25.0, -30.0), 25.0, 22.0) }

fn name_patch(actor: Actor, middle: Point) -> Patch {
  patch(middle, width_of(actor.title, name_letter_width), name_height)
}

pub fn name_tags(morning: Morning, poses: [Pose]) -> List<NameTag> {
  var taken = copy lettering, tags = List<NameTag>()
  for event in morning.events { taken.push(sign_patch(event, morning.events)) }
  for event in fanfares(morning) { taken.push(fanfare_patch(event)) }
  for pose in poses {
    taken.push(figure_patch(pose))
    if remark(pose.mood) is not none { taken.push(remark_patch(pose)) }
  }

  for pose in poses {
    offset = offsets.first_where(
      it => name_patch(pose.actor, pose.point + it).is_clear(sheet, taken)
    ) else panic("there's room for nine names round any stone")
    taken.push(name_patch(pose.actor, pose.point + offset))
    tags.push(NameTag { actor: pose.actor, owner: pose.point, offset })
  }

  tags
}

// A name that's one step of the grid from overhead, even diagonally, is still plainly its owner's.
const untethered_within = 15.0

// From a name's middle to where its line may end, for each letter across, and up or down. That's
// less than the room that the name is given, so that the line reaches the letters themselves.
const ink_reach = at(2.8, 6.0)

// The nearest point of the name to its owner's head, unless it's plain whose name it is.
pub fn NameTag.tether(self) -> Point? {
  if @offset.distance(overhead) < untethered_within { return none }
  reach = width_of(@actor.title, ink_reach.x)
  at(
    min(max(top_of_head.x, @offset.x - reach), @offset.x + reach),
    min(max(top_of_head.y, @offset.y - ink_reach.y), @offset.y + ink_reach.y),
  )
}
