// The versions of Chapter Three. They all tell of the same morning, and each tells more of it,
// up to the Revised Edition. Its reprints differ only in their claims.
import ./book { Claim }
import ./morning { Cue, Order }
import ./point { at }
import ./reprints { ReprintNumber, par_of_reprint, reprint, reprint_count }
import ./story { Event }
import ./town { nearest_stone }

pub type Edition = notes | draft | proofs | first | revised | reprint(ReprintNumber)

// The five that have a tab each.
pub const originals: List<Edition> = [:notes, :draft, :proofs, :first, :revised]

// Every edition, in the order that they're played.
pub const editions: List<Edition> =
  originals + List.filled_by(reprint_count, i => Edition.reprint(i + 1))

// What it's saved under.
pub fn Edition.name(self) -> Text {
  match self {
    :notes => "notes"
    :draft => "draft"
    :proofs => "proofs"
    :first => "first"
    :revised => "revised"
    :reprint(number) => "reprint-{number}"
  }
}

pub fn edition_named(name: Str) -> Edition? {
  editions.first_where(edition => edition.name() == name)
}

pub fn Edition.title(self) -> Text {
  match self {
    :notes => "Field Notes"
    :draft => "First Draft"
    :proofs => "Proofs"
    :first => "First Edition"
    :revised => "Revised Edition"
    :reprint(number) => "Reprint {number}"
  }
}

// A reprint is known by its title instead.
pub fn Edition.page(self) -> Int? {
  match self {
    :notes => 3
    :draft => 17
    :proofs => 38
    :first => 41
    :revised => 44
    :reprint(_) => none
  }
}

pub fn Edition.par(self) -> Int {
  match self {
    :notes | :draft => 1
    :proofs | :first => 2
    :revised => 3
    :reprint(number) => par_of_reprint(number)
  }
}

pub fn Edition.events(self) -> List<Event> {
  match self {
    :notes => [:ban, :charter]
    :draft => [:ban, :duel, :writ, :wedding]
    :proofs => [:ban, :charter, :duel, :writ, :unveiling]
    :first => Event.all.filter(event => event != :arrest)
    :revised | :reprint(_) => Event.all
  }
}

pub fn Edition.claims(self) -> List<Claim> {
  match self {
    :notes => [:before(:charter, :ban)]
    :draft => [:before(:ban, :duel), :before(:wedding, :writ)]
    :proofs => [:before(:ban, :charter), :before(:charter, :duel), :before(:unveiling, :writ)]
    :first => [
      :before(:charter, :ban),
      :before(:wedding, :writ),
      :before(:wedding, :unveiling),
      :before(:salute, :feast),
    ]
    :revised => [
      :before(:duel, :charter),
      :before(:charter, :ban),
      :before(:wedding, :unveiling),
      :before(:unveiling, :writ),
      :before(:salute, :feast),
      :absent(:arrest),
    ]
    :reprint(number) => reprint(number).claims
  }
}

// The orders that empty the slip with just par meddles. "Show me" plays them.
pub fn Edition.par_morning(self) -> List<Cue> {
  match self {
    :notes => [Cue(0, ride_to(385.0, 328.0)), Cue(30, :block)]
    :draft => [Cue(0, ride_to(305.0, 330.0)), Cue(40, :block)]
    :proofs => [
      Cue(0, :follow(:mayor)), Cue(50, :ring), Cue(60, :follow(:statue)), Cue(110, :tow),
      Cue(120, ride_to(628.0, 346.0)),
    ]
    :first => [
      Cue(0, ride_to(405.0, 327.0)), Cue(30, :block), Cue(300, ride_to(481.0, 501.0)),
      Cue(340, :block),
    ]
    :revised => [
      Cue(0, :follow(:bishop)), Cue(50, :ring), Cue(51, ride_to(445.0, 326.0)), Cue(110, :block),
      Cue(550, ride_to(933.0, 179.0)), Cue(620, :block),
    ]
    :reprint(number) => reprint(number).par_morning
  }
}

fn ride_to(x: F64, y: F64) -> Order { :ride_to(nearest_stone(at(x, y))) }

pub fn Edition.next(self) -> Edition? { editions.get((try editions.find(self)) + 1) }
