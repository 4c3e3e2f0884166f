// What she has earned: a tick for each edition that she has made true, and her best in it.
import json { Json }
import storage
import ./editions { Edition }
import ./trip { Trip }

// Only her own mornings earn anything, and one that has a demonstration's order in it isn't hers.
spec fn is_her_win(trip: Trip) -> Bool {
  not trip.is_demonstration
    and trip.slip() == some([])
    and every given in trip.diary.orders { not given.is_demonstrated }
}

// Editions are saved by name, so that one can be added or dropped without spoiling the rest.
data Progress { ticked: List<Text> = [] }

// Browsers have the list under this older name.
Progress is Json { ticked as "vindicated" }

// A win ticks the edition that was won, and no other.
fn Progress.add(edit self, trip: Trip) {
  proved require is_her_win(trip)
  claim every edition: Edition {
    @ticked.has(edition.name()) == (edition == trip.edition or old @ticked.has(edition.name()))
  }

  if not @ticked.has(trip.edition.name()) { @ticked.push(trip.edition.name()) }
}

// The fewest meddles with which she has won each edition, by its name.
type Bests { meddles: Map<Text, Int> = Map() }
  // A best is never lost, and never gets worse.
  claim every method {
    every name, was in old @meddles { @meddles.get(name) is some(now) and now <= was }
  }

Bests is Json

fn Bests.add(edit self, trip: Trip) {
  proved require is_her_win(trip)
  spec was = (old @meddles).get(trip.edition.name())
  claim @meddles.get(trip.edition.name()) == min(trip.meddles(), was else trip.meddles())
  claim every edition: Edition {
    edition == trip.edition or @meddles.get(edition.name()) == (old @meddles).get(edition.name())
  }

  if @meddles.get(trip.edition.name()) is some(best) and best <= trip.meddles() { return }
  @meddles[trip.edition.name()] = trip.meddles()
}

live ticks = storage.slot("progress", Progress {})

// These aren't with the ticks, where a tab that was opened before there were pars would drop them.
live bests = storage.slot("bests", Bests {})

pub fn is_ticked(edition: Edition) -> Bool { @ticks.value.ticked.has(edition.name()) }

pub fn best(edition: Edition) -> Int? { @bests.value.meddles.get(edition.name()) }

pub fn has_star(edition: Edition) -> Bool {
  best(edition) is some(meddles) and meddles <= edition.par()
}

// It takes the whole trip, so that no caller can tick an edition that has errata.
pub fn record_win(trip: Trip) {
  proved require is_her_win(trip)

  @ticks.change(it => it.add(trip))
  @bests.change(it => it.add(trip))
}
