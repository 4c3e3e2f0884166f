// The versions of Chapter Three. They all tell of the same morning, and each tells more of it.
import ./book { Claim }
import ./story { Event }

pub table Edition | title: Str        | page: Int {
  notes           | "Field Notes"     | 3
  draft           | "First Draft"     | 17
  proofs          | "Proofs"          | 38
  first           | "First Edition"   | 41
  revised         | "Revised Edition" | 44
}

pub fn Edition.par(self) -> Int {
  match self {
    :notes | :draft => 1
    :proofs | :first => 2
    :revised => 3
  }
}

pub fn Edition.events(self) -> List<Event> {
  match self {
    :notes => [:ban, :charter]
    :draft => [:ban, :duel, :writ, :wedding]
    :proofs => [:ban, :charter, :duel, :writ, :unveiling]
    :first => Event.all.filter(event => event != :arrest)
    :revised => Event.all
  }
}

pub fn Edition.claims(self) -> List<Claim> {
  match self {
    :notes => [:before(:charter, :ban)]
    :draft => [:before(:ban, :duel), :before(:wedding, :writ)]
    :proofs => [:before(:ban, :charter), :before(:charter, :duel), :before(:unveiling, :writ)]
    :first => [
      :before(:charter, :ban),
      :before(:wedding, :writ),
      :before(:wedding, :unveiling),
      :before(:salute, :feast),
    ]
    :revised => [
      :before(:duel, :charter),
      :before(:charter, :ban),
      :before(:wedding, :unveiling),
      :before(:unveiling, :writ),
      :before(:salute, :feast),
      :absent(:arrest),
    ]
  }
}

pub fn Edition.next(self) -> Edition? { Edition.all.get(Int(self) + 1) }
