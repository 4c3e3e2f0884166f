// What the historian has penciled under her claims.
import ./book { Claim, Erratum, Fault }
import ./editions { Edition }
import ./morning { Morning }
import ./prose { participle, subject }
import ./story { Actor, Event }
import ./trip { Trip }

pub fn marginal_note(trip: Trip) -> Text {
  erratum = worry(trip.edition, trip.expected_errata())
    else return reassurance(trip.forecast.counts_on_letting_go)
  if lesson(trip.edition, trip.now.bicycle.cart()) is some(words) { return words }
  advice(trip, trip.edition.claims()[erratum.line], erratum.fault)
}

table reassurance(counts_on_letting_go: Bool) -> Str {
  true  => "Every claim is on course, so long as I let go of this cart once it stops."
  false => "That’s more like it. If I change nothing, the book will be right at noon."
}

// These are how the game teaches its moves.
table lesson(edition: Edition, hitched: Actor?) -> Str? {
  :notes  | _             => "I have cycled back to 1687 to check, and it’s wrong: the Messenger gets there first. The book is at the printer’s, so the morning will have to change. Ride onto the bridge ahead of him, and press Block."
  :draft  | _             => "They’re all waiting on the Bishop. Click him to follow him, and Ring whenever he slackens."
  :proofs | some(:statue) => "The Statue will follow me now. It’s wanted at the Market Cross."
  :proofs | _             => "That Statue will take all morning. Ride up to it, press Tow, and lead it to the Market Cross."
  :first  | _             => "The Captain can’t fire the Salute until he’s married. And where has the Cannon got to?"
  else                    => none
}

// The erratum that the note is about. It's the first, except that the Revised Edition has a new
// kind of claim to explain.
fn worry(edition: Edition, errata: [Erratum]) -> Erratum? {
  claim match result {
    some(erratum) => errata.has(erratum)
    none => errata.is_empty()
  }

  arrest = errata.first_where(erratum => erratum.fault == :happened(:arrest))
  if edition == :revised and arrest is not none { arrest } else { errata.first() }
}

fn advice(trip: Trip, statement: Claim, fault: Fault) -> Text {
  match (statement, fault) {
    (:before(first, second), :missing(event)) => "The {first.title} has to come before the {second.title}, but the {subject(event)} won’t be {participle(event)} by noon."
    (:before(first, second), _) => if trip.now.happening(second) is not none {
      "The {first.title} had to come before the {second.title}. I shall have to rewind."
    } else {
      (early, late) =
        (awaited(trip.forecast.outcome, first), awaited(trip.forecast.outcome, second))
      "The {first.title} has to come before the {second.title}. I could {hastening(early, trip.now)}, or hold up the {late.title}."
    }
    (:absent(event), _) => if trip.now.happening(event) is not none {
      "The {event.title} was never meant to happen. I shall have to rewind."
    } else if event == :arrest {
      "The Arrest needs the Messenger, and the page goes to press at noon. He only has to be late."
    } else {
      "The {event.title} needs the {awaited(trip.forecast.outcome, event).title}, and the page goes to press at noon. A long delay would do it."
    }
  }
}

fn hastening(actor: Actor, now: Morning) -> Text {
  if now.bicycle.cart() == actor { return "lead the {actor.title} straight there" }
  "{if actor.is_cart { "tow" } else { "hurry" }} the {actor.title}"
}

// Who decides an event's time, by being the last to get there.
fn awaited(forecast: Morning, event: Event) -> Actor {
  forecast.happening(event)?.latecomer() else event.needs()[0]
}
