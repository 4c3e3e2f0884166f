// What the browser remembers between visits.
import json { Json }
import storage
import ./editions { Edition }
import ./trip { Trip }

// Editions are saved by name, so that one can be added or dropped without spoiling the rest.
data Progress { vindicated: List<Text> = [] }
Progress is Json

live saved = storage.slot("progress", Progress {})

pub fn is_vindicated(edition: Edition) -> Bool { @saved.value.vindicated.has(edition.name) }

// It takes the whole trip, so that no caller can mark an edition that has errata.
pub fn vindicate(trip: Trip) {
  proved require trip.slip() == some([])

  edition = trip.edition
  @saved.change(it => if not it.vindicated.has(edition.name) { it.vindicated.push(edition.name) })
}

// The edition that a returning player would want to open at.
pub fn first_unvindicated() -> Edition {
  Edition.all.first_where(edition => not is_vindicated(edition)) else Edition.revised
}
