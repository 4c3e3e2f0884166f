import ./editions { editions }
import ./staging { poses }
import ./story { noon }
import ./town { points }
import ./walkthroughs { watch }

fn are_apart(tags: [NameTag]) -> Bool {
  patches = tags.map(tag => name_patch(tag.actor, tag.owner + tag.offset))
  patches.all(one => patches.count(other => one.overlaps(other)) == 1)
}

test "someone who's alone has their name overhead" {
  morning = Morning(Event.all)
  expect name_tags(morning, poses(morning)).all(tag => tag.offset == overhead)
}

test "there's room for every name, even if all nine stand on one stone as an event is announced" {
  var morning = Morning(Event.all)
  events = each(1, 3, 6, 9)
  while morning.record.size < events { morning.advance() }
  for point in points {
    crowd = Actor.all.map(actor => Pose { actor, point, faces_left: false, mood: :waiting })
    expect are_apart(name_tags(morning, crowd))
  }
}

test "everyone is named all through each par morning" {
  watch(each(editions), noon, trip => {
    if trip.now.beat % 10 == 0 {
      tags = name_tags(trip.now, poses(trip.now))
      expect tags.map(tag => tag.actor) == trip.now.walkers.map(it => it.actor) and are_apart(tags)
    }
  })
}
