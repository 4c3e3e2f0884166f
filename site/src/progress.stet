// What the browser remembers between visits.
import json { Json }
import storage
import widgets/toasts
import ./diary { Diary, blank_diary }
import ./editions { Edition, edition_named, editions }
import ./reprints { reprint_count }
import ./trip { Trip }

// Only her own mornings earn anything, and one that has a demonstration's order in it isn't hers.
spec fn is_her_win(trip: Trip) -> Bool {
  not trip.is_demonstration
    and trip.slip() == some([])
    and every given in trip.diary.orders { not given.is_demonstrated }
}

// Editions are saved by name, so that one can be added or dropped without spoiling the rest.
data Progress { ticked: List<Text> = [] }

// Browsers have the list under this older name.
Progress is Json { ticked as "vindicated" }

// A win ticks the edition that was won, and no other.
fn Progress.add(edit self, trip: Trip) {
  proved require is_her_win(trip)
  claim every edition: Edition {
    @ticked.has(edition.name()) == (edition == trip.edition or old @ticked.has(edition.name()))
  }

  if not @ticked.has(trip.edition.name()) { @ticked.push(trip.edition.name()) }
}

// The fewest meddles with which she has won each edition, by its name.
type Bests { meddles: Map<Text, Int> = Map() }
  // A best is never lost, and never gets worse.
  claim every method {
    every name, was in old @meddles { @meddles.get(name) is some(now) and now <= was }
  }

Bests is Json

fn Bests.add(edit self, trip: Trip) {
  proved require is_her_win(trip)
  spec was = (old @meddles).get(trip.edition.name())
  claim @meddles.get(trip.edition.name()) == min(trip.meddles(), was else trip.meddles())
  claim every edition: Edition {
    edition == trip.edition or @meddles.get(edition.name()) == (old @meddles).get(edition.name())
  }

  if @meddles.get(trip.edition.name()) is some(best) and best <= trip.meddles() { return }
  @meddles[trip.edition.name()] = trip.meddles()
}

live saved = storage.slot("progress", Progress {})

// These aren't with the ticks, where a tab that was opened before there were pars would drop them.
live bests = storage.slot("bests", Bests {})

// Each morning has a slot to itself, so that one that's damaged can't spoil another.
live notes_morning = storage.slot("morning/notes", blank_diary)
live draft_morning = storage.slot("morning/draft", blank_diary)
live proofs_morning = storage.slot("morning/proofs", blank_diary)
live first_morning = storage.slot("morning/first", blank_diary)
live revised_morning = storage.slot("morning/revised", blank_diary)

// A slot's key is fixed, so the reprints' mornings go straight to storage, each under its own key.
// These are the ones that the browser wouldn't take, which last until the page is closed.
var unsaved = Map<Edition, Diary>()

live last_open = storage.slot("edition", Text(""))

// The edition that this tab is demonstrating. It outlasts a reload, and goes with the tab.
live held_place = storage.slot("demonstration", Text(""), area: :session)

pub fn is_ticked(edition: Edition) -> Bool { @saved.value.ticked.has(edition.name()) }

pub fn best(edition: Edition) -> Int? { @bests.value.meddles.get(edition.name()) }

pub fn has_star(edition: Edition) -> Bool {
  best(edition) is some(meddles) and meddles <= edition.par()
}

// It takes the whole trip, so that no caller can tick an edition that has errata.
pub fn record_win(trip: Trip) {
  proved require is_her_win(trip)

  @saved.change(it => it.add(trip))
  @bests.change(it => it.add(trip))
}

// Saves the trip as its edition's morning, and that edition as the one last open.
pub fn keep(trip: Trip) {
  proved require not trip.is_demonstration

  match trip.edition {
    :notes => @notes_morning.set(trip.diary)
    :draft => @draft_morning.set(trip.diary)
    :proofs => @proofs_morning.set(trip.diary)
    :first => @first_morning.set(trip.diary)
    :revised => @revised_morning.set(trip.diary)
    :reprint(_) => store_reprint(trip.edition, trip.diary)
  }

  mark_open(trip.edition)
}

pub fn mark_open(edition: Edition) {
  if @last_open.value != edition.name() { @last_open.set(edition.name()) }
  hold_place(none)
}

fn store_reprint(edition: Edition, diary: Diary) {
  if Storage.set(:local, "morning/{edition.name()}", json.encode(diary)) {
    _ = @unsaved.swap_remove(edition)
    return
  }

  if @unsaved.is_empty() {
    toasts.show("This morning couldn’t be saved on this device.", kind: :error, duration: 0s)
  }

  @unsaved[edition] = diary
}

fn stored_reprint(edition: Edition) -> Diary? {
  json.try_decode<Diary>(try Storage.get(:local, "morning/{edition.name()}"))
}

// Has a reload of this tab open at the edition, even if she has won it.
pub fn hold_place(edition: Edition?) {
  name = edition?.name() else ""
  if @held_place.value != name { @held_place.set(name) }
}

// The edition's morning as she left it, or at nine o'clock if there's none that can be read.
pub fn kept(edition: Edition) -> Trip {
  diary = match edition {
    :notes => @notes_morning.value
    :draft => @draft_morning.value
    :proofs => @proofs_morning.value
    :first => @first_morning.value
    :revised => @revised_morning.value
    :reprint(_) => @unsaved.get(edition) else stored_reprint(edition) else blank_diary
  }

  Trip.resume(edition, diary) else Trip(edition)
}

// A visit opens where she left off, unless she had finished there.
pub fn opening_trip() -> Trip {
  if edition_named(@held_place.value) is some(edition) { return kept(edition) }
  if edition_named(@last_open.value) is some(edition) {
    trip = kept(edition)
    if not trip.is_won() { return trip }
  }

  kept(editions.first_where(edition => not is_ticked(edition)) else Edition.reprint(reprint_count))
}
