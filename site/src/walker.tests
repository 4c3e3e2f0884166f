import ./point { at }
import ./town { Corner, nearest_stone }

fn walk_for(edit walker: Walker, beats: Int, barrier: Stone?) {
  for beat in 1..=beats { walker.walk(beat, barrier) }
}

test "the Messenger covers the 57 stones to the Cross at 18 hundredths of a stone a beat" {
  var messenger = Walker(:messenger, [:ban, :charter])
  expect messenger.errands == [:ban] and messenger.route.size == 57
  walk_for(edit messenger, 400, none)
  expect messenger.stone == Corner.cross.stone() and messenger.arrived_at == 317
}

test "he walks right up to a blocked bridge, and then goes by the nearer of the other two" {
  var messenger = Walker(:messenger, [:ban])
  bridge = nearest_stone(at(385.0, 328.0))
  walk_for(edit messenger, 150, bridge)
  expect messenger.turned_at is none and messenger.route.has(bridge)

  walk_for(edit messenger, 30, bridge)
  expect messenger.turned_at is not none and not messenger.route.has(bridge)
  expect messenger.route.has(Corner.lower_quay.stone())
}

test "he keeps to the detour when the bridge reopens behind him" {
  var messenger = Walker(:messenger, [:ban])
  walk_for(edit messenger, 180, nearest_stone(at(385.0, 328.0)))
  for beat in 181..=600 { messenger.walk(beat, none) }
  expect messenger.arrived_at == 547
}

test "with no way round he waits, and goes on when the street is clear" {
  var messenger = Walker(:messenger, [:ban])
  walk_for(edit messenger, 500, Corner.fork.stone())
  expect messenger.is_stuck and messenger.route[2] == Corner.fork.stone()

  walk_for(edit messenger, 500, none)
  expect not messenger.is_stuck and messenger.stone == Corner.cross.stone()
}

test "the Bishop doesn't stir until 9:10" {
  var bishop = Walker(:bishop, [:wedding])
  walk_for(edit bishop, 100, none)
  expect bishop.stone == Corner.palace.stone() and bishop.effort == 0
  bishop.walk(101, none)
  expect bishop.effort == 4
}

test "left alone, everyone reaches each errand in the time that their pace gives" {
  for actor in Actor.all {
    var walker = Walker(actor, Event.all), beat = walker.sets_out
    for errand in copy walker.errands {
      due = beat + (walker.route.size * 100).ceil_div(actor.pace)
      while beat < due {
        expect walker.stone != errand.place.stone()
        beat += 1
        walker.walk(beat, none)
      }

      expect walker.stone == errand.place.stone() and walker.arrived_at == due
      walker.attend(errand, beat)
      beat += errand.minutes * beats_per_minute
    }

    expect walker.errands.is_empty()
  }
}
