// The versions of Chapter Three. They all tell of the same morning, and each tells more of it.
import ./book { Claim }
import ./morning { Order }
import ./point { at }
import ./story { Event }
import ./town { nearest_stone }

pub table Edition | title: Str        | page: Int {
  notes           | "Field Notes"     | 3
  draft           | "First Draft"     | 17
  proofs          | "Proofs"          | 38
  first           | "First Edition"   | 41
  revised         | "Revised Edition" | 44
}

pub fn Edition.par(self) -> Int {
  match self {
    :notes | :draft => 1
    :proofs | :first => 2
    :revised => 3
  }
}

pub fn Edition.events(self) -> List<Event> {
  match self {
    :notes => [:ban, :charter]
    :draft => [:ban, :duel, :writ, :wedding]
    :proofs => [:ban, :charter, :duel, :writ, :unveiling]
    :first => Event.all.filter(event => event != :arrest)
    :revised => Event.all
  }
}

pub fn Edition.claims(self) -> List<Claim> {
  match self {
    :notes => [:before(:charter, :ban)]
    :draft => [:before(:ban, :duel), :before(:wedding, :writ)]
    :proofs => [:before(:ban, :charter), :before(:charter, :duel), :before(:unveiling, :writ)]
    :first => [
      :before(:charter, :ban),
      :before(:wedding, :writ),
      :before(:wedding, :unveiling),
      :before(:salute, :feast),
    ]
    :revised => [
      :before(:duel, :charter),
      :before(:charter, :ban),
      :before(:wedding, :unveiling),
      :before(:unveiling, :writ),
      :before(:salute, :feast),
      :absent(:arrest),
    ]
  }
}

// The orders that empty the slip with just par meddles, each with its tick. "Show me" plays them.
pub fn Edition.par_morning(self) -> List<(Int, Order)> {
  match self {
    :notes => [(0, ride_to(385.0, 328.0)), (30, :block)]
    :draft => [(0, ride_to(305.0, 330.0)), (40, :block)]
    :proofs => [
      (0, :follow(:mayor)), (50, :ring), (60, :follow(:statue)), (110, :tow),
      (120, ride_to(628.0, 346.0)),
    ]
    :first => [
      (0, ride_to(405.0, 327.0)), (30, :block), (300, ride_to(481.0, 501.0)), (340, :block),
    ]
    :revised => [
      (0, :follow(:bishop)), (50, :ring), (51, ride_to(445.0, 326.0)), (110, :block),
      (550, ride_to(933.0, 179.0)), (620, :block),
    ]
  }
}

fn ride_to(x: F64, y: F64) -> Order { :ride_to(nearest_stone(at(x, y))) }

pub fn Edition.next(self) -> Edition? { Edition.all.get(Int(self) + 1) }
