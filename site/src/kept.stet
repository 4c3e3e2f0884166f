// The morning that the browser keeps for each edition. Each is under a key of its own, so that one
// that's damaged can't spoil another.
import json
import storage
import widgets/toasts
import ./diary { Diary, blank_diary }
import ./editions { Edition }
import ./trip { Trip }

// A slot can't be put in a list or returned, so `morning` and `save` each have to name them all.
live notes_slot = storage.slot("morning/notes", blank_diary)
live draft_slot = storage.slot("morning/draft", blank_diary)
live proofs_slot = storage.slot("morning/proofs", blank_diary)
live first_slot = storage.slot("morning/first", blank_diary)
live revised_slot = storage.slot("morning/revised", blank_diary)
live reprint_slots = slots_by_edition()

// The edition's morning as she left it, or at nine o'clock if there's none that can be read.
pub fn morning(edition: Edition) -> Trip {
  diary = match edition {
    :notes => @notes_slot.value
    :draft => @draft_slot.value
    :proofs => @proofs_slot.value
    :first => @first_slot.value
    :revised => @revised_slot.value
    :reprint(_) => @reprint_slots.value(edition)
  }

  Trip.resume(edition, diary) else Trip(edition)
}

// Saves the trip as its edition's morning, in place of whatever any tab has saved there.
pub fn save(trip: Trip) {
  proved require not trip.is_demonstration

  match trip.edition {
    :notes => @notes_slot.set(trip.diary)
    :draft => @draft_slot.set(trip.diary)
    :proofs => @proofs_slot.set(trip.diary)
    :first => @first_slot.set(trip.diary)
    :revised => @revised_slot.set(trip.diary)
    :reprint(_) => @reprint_slots.set(trip.edition, trip.diary)
  }
}

// A slot's key is fixed, so this stands in for sixty of them. It can't take over the other five
// without a difference: a slot has its own words for a save that fails, and copies damaged text to
// another key before writing over it.
helper slots_by_edition() {
  // The mornings that the browser wouldn't take, which last until the page is closed.
  var unsaved = Map<Edition, Diary>()

  pub fn value(edition: Edition) -> Diary {
    if @unsaved.get(edition) is some(diary) { return diary }
    text = Storage.get(:local, key_of(edition)) else return blank_diary
    json.try_decode<Diary>(text) else blank_diary
  }

  pub fn set(edition: Edition, diary: Diary) {
    if Storage.set(:local, key_of(edition), json.encode(diary)) {
      _ = @unsaved.swap_remove(edition)
      return
    }

    if @unsaved.is_empty() {
      toasts.show("This morning couldn’t be saved on this device.", kind: :error, duration: 0s)
    }

    @unsaved[edition] = diary
  }
}

fn key_of(edition: Edition) -> Text { "morning/{edition.name()}" }
