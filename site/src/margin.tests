import ./book
import ./editions { editions }
import ./meddling { Meddling, order_for }
import ./reprints { ReprintNumber }
import ./story { noon }
import ./town { Corner }
import ./walkthroughs { hauling, left_alone, pass, played, ridden, walkthrough, watch }

// Whether the note names just the events of some claim that's off course, if there is one.
fn is_to_the_point(trip: Trip) -> Bool {
  note = marginal_note(trip)
  named = Event.all.filter(event => note.contains(event.title))
  errata = trip.expected_errata()
  if errata.is_empty() { return named.is_empty() }
  errata.any(erratum => {
    events = trip.edition.claims()[erratum.line].events()
    named.size == events.size and named.all(event => events.has(event))
  })
}

test "the Revised Edition's note talks of the Arrest only while that claim is off course" {
  expect marginal_note(Trip(:revised)).starts_with("The Arrest needs the Messenger")

  // These two blocks keep the Messenger from it, and leave just one claim off course.
  orders = Edition.first.par_morning()
  expect marginal_note(ridden(:revised, orders, until: 340))
    == "The Unveiling has to come before the Writ. I could tow the Statue, or hold up the Messenger."
  expect marginal_note(ridden(:revised, orders, until: 1400))
    == "The Unveiling had to come before the Writ. I shall have to rewind."
}

test "however she meddles, the note is about a claim that's off course" (
  printing: ReprintNumber?,
  meddlings: List<(Meddling, u8)>,
) {
  set_time_limit(120s)
  var trip = Trip(if printing is some(number) { :reprint(number) } else { :revised })
  for (meddling, beats) in meddlings[..min(12, meddlings.size)] {
    _ = trip.obey(order_for(meddling)) catch _ {}
    pass(edit trip, beats)
    expect is_to_the_point(trip)
  }
}

test "all through each reprint's par morning, the note is about a claim that's off course" {
  watch(:reprint(each(1..=60)), noon, trip => {
    if trip.now.beat % 10 == 0 { expect is_to_the_point(trip) }
  })
}

test "in any edition, no note tells her to tow the cart that she's towing" {
  set_time_limit(120s)
  edition = each(editions)
  for walker in Trip(edition).now.walkers.filter(it => it.actor.is_cart) {
    cart = walker.actor
    for corner in [Corner.gate, :cross] {
      trip = hauling(Trip(edition), cart, corner)
      note = marginal_note(trip)
      expect trip.now.bicycle.cart() == cart
      expect not note.contains("press Tow") and not note.contains("tow the {cart.title}")
    }
  }
}

// She has all but won, and then hitches a cart.
test "with every claim on course, the note promises no win that needs her to let go, and says so" {
  set_time_limit(120s)
  (edition, moves, cart) = each(
    (Edition.proofs, 1, Actor.statue),
    (:first, 3, :cake),
    (:first, 3, :cannon),
    (:revised, 5, :statue),
  )
  var warnings = 0
  for corner in Corner.all {
    trip = hauling(played(edition, walkthrough(edition)[..moves], until: 0), cart, corner)
    if not trip.expected_errata().is_empty() { continue }
    note = marginal_note(trip)
    if not book.errata(edition.claims(), left_alone(trip.now).record).is_empty() {
      expect note.contains("let go")
      warnings += 1
    }

    // A cart comes loose as it arrives, so one that's hitched at its errand stays hitched.
    walker = trip.now.walker(cart) else panic("the cart is in the cast")
    if corner.stone() == walker.goal() and walker.stone != walker.goal() {
      expect note.contains("the book will be right")
    }
  }

  expect warnings > 0
}
