// The versions of Chapter Three. They all tell of the same morning, and each tells more of it,
// up to the Revised Edition. Its reprints differ only in their claims.
import ./book { Claim }
import ./morning { Cue, Order }
import ./point { at }
import ./reprints { ReprintNumber, par_of_reprint, reprint, reprint_count }
import ./story { Event }
import ./town { nearest_stone }

pub type Edition = notes | draft | proofs | first | revised | reprint(ReprintNumber)

// The five that have a tab each.
pub const originals: List<Edition> = [:notes, :draft, :proofs, :first, :revised]

// Every edition, in the order that they're played.
pub const editions: List<Edition> =
  originals + List.filled_by(reprint_count, i => Edition.reprint(i + 1))

// All that sets one edition apart from another.
data Printing {
  // What it's saved under.
  name: Text,
  title: Text,
  // A reprint is known by its title instead.
  page: Int?,
  events: List<Event>,
  claims: List<Claim>,
  par: Int,
  // The orders that empty the slip with just par meddles. "Show me" plays them.
  par_morning: List<Cue>,
}

const field_notes = Printing {
  name: "notes",
  title: "Field Notes",
  page: 3,
  events: [:ban, :charter],
  claims: [:before(:charter, :ban)],
  par: 1,
  par_morning: [Cue(0, ride_to(385.0, 328.0)), Cue(30, :block)],
}

const first_draft = Printing {
  name: "draft",
  title: "First Draft",
  page: 17,
  events: [:ban, :duel, :writ, :wedding],
  claims: [:before(:ban, :duel), :before(:wedding, :writ)],
  par: 1,
  par_morning: [Cue(0, ride_to(305.0, 330.0)), Cue(40, :block)],
}

const proofs = Printing {
  name: "proofs",
  title: "Proofs",
  page: 38,
  events: [:ban, :charter, :duel, :writ, :unveiling],
  claims: [:before(:ban, :charter), :before(:charter, :duel), :before(:unveiling, :writ)],
  par: 2,
  par_morning: [
    Cue(0, :follow(:mayor)), Cue(50, :ring), Cue(60, :follow(:statue)), Cue(110, :tow),
    Cue(120, ride_to(628.0, 346.0)),
  ],
}

const first_edition = Printing {
  name: "first",
  title: "First Edition",
  page: 41,
  events: Event.all.filter(event => event != :arrest),
  claims: [
    :before(:charter, :ban),
    :before(:wedding, :writ),
    :before(:wedding, :unveiling),
    :before(:salute, :feast),
  ],
  par: 2,
  par_morning: [
    Cue(0, ride_to(405.0, 327.0)), Cue(30, :block), Cue(300, ride_to(481.0, 501.0)),
    Cue(340, :block),
  ],
}

const revised_edition = Printing {
  name: "revised",
  title: "Revised Edition",
  page: 44,
  events: Event.all,
  claims: [
    :before(:duel, :charter),
    :before(:charter, :ban),
    :before(:wedding, :unveiling),
    :before(:unveiling, :writ),
    :before(:salute, :feast),
    :absent(:arrest),
  ],
  par: 3,
  par_morning: [
    Cue(0, :follow(:bishop)), Cue(50, :ring), Cue(51, ride_to(445.0, 326.0)), Cue(110, :block),
    Cue(550, ride_to(933.0, 179.0)), Cue(620, :block),
  ],
}

const reprintings: List<Printing> = List.filled_by(reprint_count, i => reprinting(i + 1))

fn reprinting(number: ReprintNumber) -> Printing {
  Printing {
    name: "reprint-{number}",
    title: "Reprint {number}",
    page: none,
    events: revised_edition.events,
    claims: reprint(number).claims,
    par: par_of_reprint(number),
    par_morning: reprint(number).par_morning,
  }
}

fn ride_to(x: F64, y: F64) -> Order { :ride_to(nearest_stone(at(x, y))) }

fn Edition.printing(self) -> read Printing {
  match self {
    :notes => field_notes
    :draft => first_draft
    :proofs => proofs
    :first => first_edition
    :revised => revised_edition
    :reprint(number) => reprintings[number - 1]
  }
}

pub fn Edition.name(self) -> Text {
  // No two editions are saved under one name.
  claim every other: Edition { (other.printing().name == result) == (other == self) }

  @printing().name
}

pub fn Edition.title(self) -> Text { @printing().title }
pub fn Edition.page(self) -> Int? { @printing().page }
pub fn Edition.events(self) -> List<Event> { @printing().events }
pub fn Edition.claims(self) -> List<Claim> { @printing().claims }
pub fn Edition.par(self) -> Int { @printing().par }
pub fn Edition.par_morning(self) -> List<Cue> { @printing().par_morning }

pub fn Edition.next(self) -> Edition? { editions.get((try editions.find(self)) + 1) }

pub fn edition_named(name: Str) -> Edition? {
  editions.first_where(edition => edition.name() == name)
}
