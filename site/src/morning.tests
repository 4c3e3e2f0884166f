import ./story { clock_time }

fn left_alone(events: [Event]) -> Morning {
  var morning = Morning(events)
  while not morning.is_over() { morning.advance() }
  morning
}

fn times(morning: Morning) -> List<Text> {
  morning.record.map(happening => "{clock_time(happening.tick)} {happening.event.name}")
}

test "left alone, the morning goes like this" {
  expect times(left_alone(Event.all)) == [
    "9:31 ban", "9:48 duel", "9:49 charter", "10:40 writ", "10:58 wedding", "11:07 unveiling",
    "11:28 feast", "11:38 salute", "11:39 arrest",
  ]
}

// The Captain has 82 stones to go at 20 hundredths a tick, and the Poet 73 at 15.
test "the duel waits for the later of the two, and no longer" {
  expect Morning([:duel]).walkers.map(walker => Int(walker.route.size)) == [82, 73]
  duel = left_alone([:duel]).record[0]
  expect duel.arrivals
    == [Arrival { actor: :captain, tick: 410 }, Arrival { actor: :poet, tick: 487 }]
  expect duel.tick == 487 and duel.latecomer() == :poet
}

test "any choice of events all happen, once each" (events: List<Event>) {
  order = left_alone(events).order()
  for event in Event.all {
    expect order.count(other => other == event) == if events.has(event) { 1 } else { 0 }
  }
}

test "nothing moves after noon" {
  var morning = left_alone([:ban])
  morning.advance()
  expect morning.tick == noon
}
