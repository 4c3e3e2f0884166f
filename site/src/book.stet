// What the book claims, and where a morning proves it wrong.
import ./laws { is_recorded }
import ./morning { Happening }
import ./story { Event, beats_per_minute }

// `before` says that both events happened that morning, the first in an earlier beat. `absent` says
// that an event didn't happen that morning at all.
pub type Claim = before(Event, Event) | absent(Event)

pub type Fault = reversed | tied | missing(Event) | happened(Event)

// `line` counts the claims from 0.
pub data Erratum { key line: Int, fault: Fault }

spec fn is_borne_out(statement: Claim, record: [Happening]) -> Bool {
  match statement {
    :before(first, second) => any a in record {
      any b in record { a.event == first and b.event == second and a.beat < b.beat }
    }
    :absent(event) => not is_recorded(record, event)
  }
}

// A correction must not be a new mistake.
spec fn is_true_of(fault: Fault, statement: Claim, record: [Happening]) -> Bool {
  match (fault, statement) {
    (:reversed, :before(first, second)) => is_borne_out(:before(second, first), record)
    (:tied, :before(first, second)) => any a in record {
      any b in record { a.event == first and b.event == second and a.beat == b.beat }
    }
    (:missing(event), :before(first, second)) =>
      (event == first or event == second) and not is_recorded(record, event)
    (:happened(event), :absent(denied)) => event == denied and is_recorded(record, event)
    else => false
  }
}

pub fn Claim.fault(self, record: [Happening]) -> Fault? {
  proved require record.all_distinct(happening => happening.event)
  claim (result is none) == is_borne_out(self, record)
  claim if result is some(fault) { is_true_of(fault, self, record) }

  match self {
    :before(first, second) => {
      a = beat_of(first, record) else return Fault.missing(first)
      b = beat_of(second, record) else return Fault.missing(second)
      if a < b { none } else if a == b { Fault.tied } else { Fault.reversed }
    }
    :absent(event) => if beat_of(event, record) is none { none } else { Fault.happened(event) }
  }
}

// Whether its two events share a minute, so that it takes their seconds to tell who won.
pub fn Claim.is_close(self, record: [Happening]) -> Bool {
  self is :before(first, second)
    and beat_of(first, record) is some(a)
    and beat_of(second, record) is some(b)
    and a / beats_per_minute == b / beats_per_minute
}

fn beat_of(event: Event, record: [Happening]) -> Int? {
  record.first_where(happening => happening.event == event)?.beat
}

// The slip lists exactly the claims that the record contradicts, once each and in order.
pub spec fn is_exact_slip(slip: [Erratum], claims: [Claim], record: [Happening]) -> Bool {
  wrong_lines = range_list(0, claims.size).filter(line => not is_borne_out(claims[line], record))
  slip.map(erratum => erratum.line) == wrong_lines and every erratum in slip {
    0 <= erratum.line < claims.size and is_true_of(erratum.fault, claims[erratum.line], record)
  }
}

pub fn errata(claims: [Claim], record: [Happening]) -> List<Erratum> {
  proved require record.all_distinct(happening => happening.event)
  claim is_exact_slip(result, claims, record)

  var slip = List<Erratum>()
  for line, statement in claims {
    if statement.fault(record) is some(fault) { slip.push(Erratum { line, fault }) }
  }

  slip
}

pub fn Claim.events(self) -> List<Event> {
  match self {
    :before(first, second) => [first, second]
    :absent(event) => [event]
  }
}
