import ./meddling { Meddling, order_for }
import ./reprints { ReprintNumber }
import ./walkthroughs { ridden }

// Whether the note names just the events of some claim that's off course, if there is one.
fn is_to_the_point(trip: Trip) -> Bool {
  note = marginal_note(trip)
  named = Event.all.filter(event => note.contains(event.title))
  errata = trip.expected_errata()
  if errata.is_empty() { return named.is_empty() }
  errata.any(erratum => {
    events = trip.edition.claims()[erratum.line].events()
    named.size == events.size and named.all(event => events.has(event))
  })
}

test "the Revised Edition's note talks of the Arrest only while that claim is off course" {
  expect marginal_note(Trip(:revised)).starts_with("The Arrest needs the Messenger")

  // These two blocks keep the Messenger from it, and leave just one claim off course.
  orders = Edition.first.par_morning()
  expect marginal_note(ridden(:revised, orders, until: 340))
    == "The Unveiling has to come before the Writ. I could tow the Statue, or hold up the Messenger."
  expect marginal_note(ridden(:revised, orders, until: 1400))
    == "The Unveiling had to come before the Writ. I shall have to rewind."
}

test "however she meddles, the note is about a claim that's off course" (
  printing: ReprintNumber?,
  meddlings: List<(Meddling, u8)>,
) {
  set_time_limit(120s)
  var trip = Trip(if printing is some(number) { :reprint(number) } else { :revised })
  for (meddling, ticks) in meddlings[..min(12, meddlings.size)] {
    _ = trip.obey(order_for(meddling)) catch _ {}
    for _ in 0..ticks { trip.advance() }
    expect is_to_the_point(trip)
  }
}

test "all through each reprint's par morning, the note is about a claim that's off course" {
  var trip = Trip(:reprint(each(1..=60)), is_demonstration: true)
  while not trip.now.is_over() {
    if trip.now.tick % 10 == 0 { expect is_to_the_point(trip) }
    _ = trip.take_cue()
    trip.advance()
  }
}
