// Which edition a visit opens at.
import storage
import ./editions { Edition, edition_named, editions }
import ./kept
import ./progress { is_ticked }
import ./reprints { reprint_count }
import ./trip { Trip }

live last_open = storage.slot("edition", Text(""))

// The edition that this tab is demonstrating. It outlasts a reload, and goes with the tab.
live held_place = storage.slot("demonstration", Text(""), area: :session)

// A visit opens where she left off, unless she had finished there.
pub fn opening_trip() -> Trip {
  if edition_named(@held_place.value) is some(edition) { return kept.morning(edition) }
  if edition_named(@last_open.value) is some(edition) {
    trip = kept.morning(edition)
    if not trip.is_won() { return trip }
  }

  kept.morning(
    editions.first_where(edition => not is_ticked(edition)) else Edition.reprint(reprint_count)
  )
}

pub fn mark_open(edition: Edition) {
  if @last_open.value != edition.name() { @last_open.set(edition.name()) }
  hold_place(none)
}

// Has a reload of this tab open at the edition, even if she has won it.
pub fn hold_place(edition: Edition?) {
  name = edition?.name() else ""
  if @held_place.value != name { @held_place.set(name) }
}
