// What the book claims, and where a morning proves it wrong.
import ./story { Event }

// `before` says that both events happened that morning, and in that order. `absent` says that an
// event didn't happen that morning at all.
pub type Claim = before(Event, Event) | absent(Event)

pub type Fault = reversed | missing(Event) | happened(Event)

// `line` counts the claims from 0.
pub data Erratum { key line: Int, fault: Fault }

spec fn is_borne_out(statement: Claim, order: [Event]) -> Bool {
  match statement {
    :before(first, second) => any j in 0..order.size {
      order[j] == second and any i in 0..j { order[i] == first }
    }
    :absent(event) => every i in 0..order.size { order[i] != event }
  }
}

// A correction must not be a new mistake.
spec fn is_true_of(fault: Fault, statement: Claim, order: [Event]) -> Bool {
  match (fault, statement) {
    (:reversed, :before(first, second)) =>
      first == second or is_borne_out(:before(second, first), order)
    (:missing(event), :before(first, second)) =>
      (event == first or event == second) and not order.has(event)
    (:happened(event), :absent(denied)) => event == denied and order.has(event)
    else => false
  }
}

pub fn Claim.fault(self, order: [Event]) -> Fault? {
  claim (result is none) == is_borne_out(self, order)
  claim if result is some(fault) { is_true_of(fault, self, order) }

  match self {
    :before(first, second) => {
      earliest = order.find(first) else return Fault.missing(first)
      latest = order.find_last_where(event => event == second) else return Fault.missing(second)
      if earliest < latest { none } else { Fault.reversed }
    }
    :absent(event) => if order.has(event) { Fault.happened(event) } else { none }
  }
}

// The slip lists exactly the claims that the order of events contradicts, once each and in order.
pub spec fn is_exact_slip(slip: [Erratum], claims: [Claim], order: [Event]) -> Bool {
  wrong_lines = range_list(0, claims.size).filter(line => not is_borne_out(claims[line], order))
  slip.map(erratum => erratum.line) == wrong_lines and every erratum in slip {
    0 <= erratum.line < claims.size and is_true_of(erratum.fault, claims[erratum.line], order)
  }
}

pub fn errata(claims: [Claim], order: [Event]) -> List<Erratum> {
  claim is_exact_slip(result, claims, order)

  var slip = List<Erratum>()
  for line, statement in claims {
    if statement.fault(order) is some(fault) { slip.push(Erratum { line, fault }) }
  }

  slip
}

pub fn Claim.events(self) -> List<Event> {
  match self {
    :before(first, second) => [first, second]
    :absent(event) => [event]
  }
}
