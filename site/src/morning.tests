import ./meddling { Meddling, order_for }
import ./point { at }
import ./story { clock_time }
import ./town { Corner, nearest_stone, network }
import ./walkthroughs { events_in_turn, left_alone, pass }

fn times(morning: Morning) -> List<Text> {
  morning.record.map(happening => "{clock_time(happening.beat)} {happening.event.name}")
}

test "left alone, the morning goes like this" {
  expect times(left_alone(Morning(Event.all))) == [
    "9:31 ban", "9:48 duel", "9:49 charter", "10:40 writ", "11:07 unveiling", "11:10 wedding",
    "11:35 feast", "11:39 arrest", "11:50 salute",
  ]
}

// The claims take the story's tables as given, so this is what holds those to the story.
test "each event is held in its square, with those that it needs" {
  var morning = Morning(Event.all), seen = List<Text>()
  while not morning.is_over() {
    morning.advance()
    for happening in morning.record {
      if happening.beat != morning.beat { continue }
      names = happening.arrivals.map(arrival => arrival.actor.name)
      stones = happening.arrivals.filter_map(arrival => morning.walker(arrival.actor)?.stone)
      expect stones.all(stone => stone == stones[0])
      seen.push("{happening.event.name} at {Corner.all[stones[0]].name}: {names.join(" ")}")
    }
  }

  expect seen == [
    "ban at cross: messenger",
    "duel at meadow: captain poet",
    "charter at hall: mayor",
    "writ at palace: messenger",
    "unveiling at cross: mayor poet statue",
    "wedding at church: captain bishop bride",
    "feast at hall: mayor bride cake",
    "arrest at inn: messenger poet",
    "salute at battery: captain cannon",
  ]
}

test "someone whose first errand is at home has been there since nine" {
  salute = left_alone(Morning([:salute])).record[0]
  expect salute.arrivals
    == [Arrival { actor: :captain, beat: 0 }, Arrival { actor: :cannon, beat: 1493 }]
  expect salute.latecomer() == :cannon
}

// The Captain has 82 stones to go at 20 hundredths a beat, and the Poet 73 at 15.
test "the duel waits for the later of the two, and no longer" {
  expect Morning([:duel]).walkers.map(walker => Int(walker.route.size)) == [82, 73]
  duel = left_alone(Morning([:duel])).record[0]
  expect duel.arrivals
    == [Arrival { actor: :captain, beat: 410 }, Arrival { actor: :poet, beat: 487 }]
  expect duel.beat == 487 and duel.latecomer() == :poet
}

test "any choice of events all happen, once each" (events: List<Event>) {
  happened = events_in_turn(left_alone(Morning(events)))
  for event in Event.all {
    expect happened.count(other => other == event) == if events.has(event) { 1 } else { 0 }
  }
}

test "nothing moves after noon" {
  var morning = left_alone(Morning([:ban]))
  morning.advance()
  expect morning.beat == noon
}

fn Morning.ride(edit self, stone: Stone) {
  @obey(:ride_to(stone))
  while @bicycle.is_moving() and not @is_over() { @advance() }
}

fn Morning.beat_of(self, event: Event) -> Int? { @happening(event)?.beat }

test "a bicycle that's only standing on the bridge is in nobody's way" {
  var morning = Morning([:ban])
  morning.ride(nearest_stone(at(385.0, 328.0)))
  pass(edit morning, noon)
  expect morning.beat_of(:ban) == 317
}

test "blocking the bridge delays the Ban, and all that the Messenger does after it" {
  var morning = Morning([:ban, :charter, :writ])
  morning.ride(nearest_stone(at(385.0, 328.0)))
  morning.obey(:block)
  pass(edit morning, noon)
  expect events_in_turn(morning) == [:charter, :ban, :writ]
  expect morning.beat_of(:charter) == left_alone(Morning([:charter])).beat_of(:charter)
  expect (morning.beat_of(:writ) else 0)
    > (left_alone(Morning([:ban, :writ])).beat_of(:writ) else noon)
}

test "a barrier turns a walker back at any hour" {
  var morning = Morning([:salute])
  pass(edit morning, each(100, 800, 1300))
  ahead = morning.walker(:cannon)?.route[10] else panic("the Cannon is in the cast")
  morning.ride(ahead)
  morning.obey(:block)
  pass(edit morning, 150)
  cannon = morning.walker(:cannon) else panic("the Cannon is in the cast")
  expect cannon.turned_at is not none and not cannon.route.has(ahead)
}

test "riding off opens the street" {
  var morning = Morning([:ban])
  morning.obey(:block)
  expect morning.bicycle.barrier() == Corner.well.stone()
  morning.obey(:ride_to(Corner.pump.stone()))
  expect morning.bicycle.barrier() is none
}

test "one ring gains a walker eight minutes, and a second can't come at once" {
  var morning = Morning([:duel, :wedding])
  morning.obey(:follow(:bishop))
  pass(edit morning, 200)
  morning.obey(:ring)
  expect morning.obey(:ring) fails Refusal.still_ringing
  pass(edit morning, noon)
  expect morning.beat_of(:wedding) == 1300 - 80
}

test "the bell can be rung again after two minutes, and not a beat sooner" {
  var morning = Morning([:ban])
  morning.obey(:ring)
  pass(edit morning, 19)
  expect morning.obey(:ring) fails Refusal.still_ringing
  pass(edit morning, 1)
  expect morning.obey(:ring) succeeds
}

// The Bishop stays at home until 9:10.
test "the bell carries seven stones down a street, but not nine" {
  (stones, is_heard) = each((7, true), (9, false))
  var morning = Morning([:wedding])
  morning.ride(morning.walker(:bishop)?.route[stones - 1] else panic("he's in the cast"))
  morning.obey(:ring)
  expect (morning.walker(:bishop)?.hurried_at == morning.beat) == is_heard
}

test "the bell gets the Bishop out early, and means nothing to a cart or to anyone far off" {
  var morning = Morning([:wedding, :salute])
  morning.ride(nearest_stone(at(210.0, 130.0)))
  morning.obey(:ring)
  expect morning.walkers.filter(walker => walker.is_hurried(50)).map(walker => walker.actor)
    == [:bishop]
  expect morning.walker(:bishop)?.sets_out == morning.beat
}

test "a cart that's towed to its errand is unhitched there, and waits for the others" {
  var morning = Morning([:unveiling])
  expect morning.obey(:tow) fails Refusal.no_cart
  morning.ride(Corner.tannery.stone())
  morning.obey(:tow)
  morning.ride(Corner.cross.stone())
  pass(edit morning, 15)
  expect morning.bicycle.stance == :riding
    and morning.walker(:statue)?.stone == Corner.cross.stone()
  expect morning.record.is_empty()
  pass(edit morning, noon)
  expect morning.happening(:unveiling)?.latecomer() == :mayor
}

test "a cart that's towed away again no longer counts as having arrived" {
  var morning = Morning([:unveiling])
  morning.ride(Corner.tannery.stone())
  morning.obey(:tow)
  morning.ride(Corner.cross.stone())
  pass(edit morning, 15)
  morning.obey(:tow)
  morning.ride(Corner.hall.stone())
  pass(edit morning, 600)
  expect morning.record.is_empty() and morning.walker(:statue)?.arrived_at is none
  morning.obey(:let_go)
  pass(edit morning, noon)
  expect morning.happening(:unveiling)?.latecomer() == :statue
}

// It has six stones to go, which take 15 beats in tow.
test "a cart that's turned back beside its errand and then hitched goes in, and not round" {
  var morning = Morning([:unveiling])
  route = morning.walker(:statue)?.route else panic("the Statue is in the cast")
  morning.ride(route[route.size - 4])
  morning.obey(:block)
  while morning.walker(:statue)?.turned_at is none { morning.advance() }
  morning.obey(:tow)
  pass(edit morning, 15)
  expect morning.walker(:statue)?.stone == Corner.cross.stone()
  expect morning.bicycle.stance == :riding
}

test "a square can't be blocked, and nothing can be done after noon" {
  var morning = Morning([:ban])
  morning.ride(Corner.cross.stone())
  expect morning.obey(:block) fails Refusal.too_wide
  pass(edit morning, noon)
  expect morning.obey(:ring) fails Refusal.too_late
}

test "however she meddles, nobody jumps, and no event that could happen is kept waiting" (
  meddlings: List<(Meddling, u8)>,
) {
  var morning = Morning(Event.all)
  for (meddling, beats) in meddlings {
    _ = morning.obey(order_for(meddling)) catch _ {}
    for _ in 0..Int(beats) / 2 {
      before = morning.walkers.map(walker => walker.stone)
      morning.advance()
      for i, walker in morning.walkers {
        expect walker.stone == before[i] or network.links[before[i]].has(walker.stone)
        expect not walker.errands.any(event => is_ready(morning.walkers, event, morning.beat))
      }
    }
  }

  for happening in morning.record {
    expect happening.arrivals.map(arrival => arrival.actor)
      == Actor.all.filter(actor => happening.event.needs().has(actor))
    expect happening.arrivals.all(arrival => arrival.beat <= happening.beat)
  }
}

test "however she meddles, the record says when each had really arrived" (
  events: List<Event>,
  meddlings: List<(Meddling, u8)>,
) {
  var morning = Morning(events), orders = meddlings.reversed(), next_order_at = 0
  var moved_at = List.filled(Actor.all.size, 0), attended_at = List.filled(Actor.all.size, 0)
  while not morning.is_over() {
    while next_order_at == morning.beat and orders.pop() is some((meddling, beats)) {
      _ = morning.obey(order_for(meddling)) catch _ {}
      next_order_at += beats
    }

    before = morning.walkers.map(walker => walker.stone)
    morning.advance()
    for i, walker in morning.walkers {
      if walker.stone != before[i] { moved_at[Int(walker.actor)] = morning.beat }
    }

    for happening in morning.record {
      if happening.beat != morning.beat { continue }
      for arrival in happening.arrivals {
        actor = Int(arrival.actor)
        expect arrival.beat == max(moved_at[actor], attended_at[actor])
        attended_at[actor] = morning.beat
      }
    }
  }
}

test "a cart can be hitched from four stones away, but not from six" {
  var morning = Morning([:unveiling])
  morning.ride(nearest_stone(at(315.0, 510.0)))
  expect morning.cart_in_reach() is none
  morning.ride(nearest_stone(at(295.0, 508.0)))
  expect morning.cart_in_reach() == :statue
}
