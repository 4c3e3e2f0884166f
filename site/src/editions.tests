import ./diary { Diary, Given }
import ./staging { actor_at }
import ./story { noon }
import ./town { points }
import ./trip { Trip }
import ./walkthroughs { Move, pass, played, walkthrough, watched }

fn wrong_lines(edition: Edition, moves: [Move]) -> List<Int> {
  slip = played(edition, moves).slip() else panic("it's noon")
  slip.map(erratum => erratum.line)
}

test "left alone, the morning contradicts every edition" {
  expect originals.map(edition => wrong_lines(edition, []))
    == [[0], [1], [1, 2], [0, 1, 2, 3], [1, 2, 3, 4, 5]]
}

test "an edition makes claims only about its own events" {
  for edition in editions {
    expect edition.claims()
      .flat_map(statement => statement.events())
      .all(event => edition.events().has(event))
  }
}

test "the Field Notes can be made true by blocking a bridge" {
  expect wrong_lines(:notes, walkthrough(:notes)) == []
}

test "the First Draft can be made true with the bell" {
  expect wrong_lines(:draft, walkthrough(:draft)) == []
}

test "the Proofs can be made true with a tow and the bell" {
  expect wrong_lines(:proofs, walkthrough(:proofs)) == []
}

test "the First Edition can be made true" { expect wrong_lines(:first, walkthrough(:first)) == [] }

test "the Revised Edition can be made true" {
  expect wrong_lines(:revised, walkthrough(:revised)) == []
}

// Block and Tow let go if they're pressed a second time, and a click on someone follows them.
fn can_be_given_on_the_page(trip: Trip, order: Order) -> Bool {
  stance = trip.now.bicycle.stance
  match order {
    :ride_to(stone) => actor_at(trip.now, points[stone]) is none
    :block => stance != :blocking
    :tow => stance is not :towing(_)
    :let_go => stance != :riding
    :follow(_) | :ring => true
  }
}

test "a player who gives the par morning's orders wins in just par, as the demonstration does" {
  edition = each(editions)
  var own = Trip(edition)
  for cue in edition.par_morning() {
    pass(edit own, cue.beat - own.now.beat)
    expect can_be_given_on_the_page(own, cue.order)
    own.obey(cue.order)
  }

  pass(edit own, noon)
  expect own.slip() == some([]) and own.meddles() == edition.par()

  shown = watched(edition, noon)
  marked = own.diary.orders.map(given => Given { ..given, is_demonstrated: true })
  expect shown.now == own.now and shown.diary == Diary { ..own.diary, orders: marked }
  expect own.is_won() and not shown.is_won()
}

test "the reprints follow the Revised Edition in order, each with its events and a name of its own" {
  expect editions.size == 65 and Edition.revised.next() == :reprint(1)
  for number in 1..=60 {
    edition = Edition.reprint(number)
    expect edition.next()?.title() == if number < 60 { some("Reprint {number + 1}") } else { none }
    expect edition.events() == Edition.revised.events()
  }

  for edition in editions { expect edition_named(edition.name()) == edition }
}
