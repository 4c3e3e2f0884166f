// What the historian has penciled under her claims.
import ./book { Claim, Erratum, Fault }
import ./editions { Edition }
import ./morning { Morning }
import ./prose { participle, subject }
import ./story { Actor, Event }
import ./trip { Trip }

pub fn marginal_note(trip: Trip) -> Text {
  if trip.is_on_course() {
    return "That’s more like it. If I change nothing, the book will be right at noon."
  }

  if lesson(trip.edition) is some(words) { return words }
  erratum = worry(trip.edition, trip.expected_errata())
    else return "Every claim is on course, so long as I let go of this cart once it stops."
  advice(trip, trip.edition.claims()[erratum.line], erratum.fault)
}

// These are how the game teaches its moves.
table lesson(edition: Edition) -> Str? {
  :notes  => "I have cycled back to 1687 to check, and it’s wrong: the Messenger gets there first. The book is at the printer’s, so the morning will have to change. Ride onto the bridge ahead of him, and press Block."
  :draft  => "They’re all waiting on the Bishop. Click him to follow him, and Ring whenever he slackens."
  :proofs => "That Statue will take all morning. Ride up to it, press Tow, and lead it to the Market Cross."
  :first  => "The Captain can’t fire the Salute until he’s married. And where has the Cannon got to?"
  else    => none
}

// The erratum that the note is about. It's the first, except that the Revised Edition has a new
// kind of claim to explain.
fn worry(edition: Edition, errata: [Erratum]) -> Erratum? {
  claim match result {
    some(erratum) => errata.has(erratum)
    none => errata.is_empty()
  }

  arrest = errata.first_where(erratum => erratum.fault == :happened(:arrest))
  if edition == :revised and arrest is not none { arrest } else { errata.first() }
}

fn advice(trip: Trip, statement: Claim, fault: Fault) -> Text {
  match (statement, fault) {
    (:before(first, second), :missing(event)) => "The {first.title} has to come before the {second.title}, but the {subject(event)} won’t be {participle(event)} by noon."
    (:before(first, second), _) => if trip.now.happening(second) is not none {
      "The {first.title} had to come before the {second.title}. I shall have to rewind."
    } else {
      (early, late) = (awaited(trip.forecast, first), awaited(trip.forecast, second))
      verb = if early.is_cart { "tow" } else { "hurry" }
      "The {first.title} has to come before the {second.title}. I could {verb} the {early.title}, or hold up the {late.title}."
    }
    (:absent(event), _) => if trip.now.happening(event) is not none {
      "The {event.title} was never meant to happen. I shall have to rewind."
    } else if event == :arrest {
      "The Arrest needs the Messenger, and the page goes to press at noon. He only has to be late."
    } else {
      "The {event.title} needs the {awaited(trip.forecast, event).title}, and the page goes to press at noon. A long delay would do it."
    }
  }
}

// Who decides an event's time, by being the last to get there.
fn awaited(forecast: Morning, event: Event) -> Actor {
  forecast.happening(event)?.latecomer() else event.needs()[0]
}
