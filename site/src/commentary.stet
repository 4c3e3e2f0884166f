// The line under the map, which says what's going on.
import ./morning { Morning, Refusal }
import ./story { Event, beats_per_minute, clock_time }
import ./trip { Trip }

// How long something is worth remarking on.
pub const news_beats = 6 * beats_per_minute

pub table report(event: Event) -> Str {
  :ban       => "The Messenger cries the Duke’s Ban, all forty clauses of it."
  :charter   => "The Mayor signs the Charter, and blots it."
  :duel      => "The Captain and the Poet fight their Duel. Both miss."
  :writ      => "The Messenger nails the Writ to the Bishop’s door."
  :wedding   => "The Bishop marries the Captain to his Bride."
  :unveiling => "The Mayor unveils the Statue, and the Poet reads an ode at it."
  :feast     => "The Bride cuts the Cake. The Mayor has two slices."
  :salute    => "The Captain fires the Salute, and loses his eyebrows."
  :arrest    => "The Messenger arrests the Poet, for the ode."
}

pub table excuse(refusal: Refusal) -> Str {
  :too_wide      => "A square is too wide to block. Try a street."
  :still_ringing => "The bell is still ringing."
  :no_cart       => "There’s no cart within reach that needs a tow."
  :too_late      => "It’s noon, and the page has gone to press."
}

pub fn commentary(trip: Trip) -> Text {
  if trip.is_demonstration { return narration(trip) }
  if trip.now.is_over() { return "Noon. The page has gone to press." }
  news(trip.now)
    else occupation(trip.now, "You’re")
    else if trip.now.beat == 0 {
      "Click a street to ride there, or steer with the arrow keys."
    } else {
      lull
    }
}

const lull = "The town goes about its business."

// What she does in a demonstration comes ahead of any other news.
fn narration(trip: Trip) -> Text {
  if trip.now.beat == 0 { return "Watch the historian do it in par." }
  if trip.now.is_over() { return "Noon. That’s the end of the demonstration." }
  latest_deed(trip) else news(trip.now) else occupation(trip.now, "She’s") else lull
}

fn latest_deed(trip: Trip) -> Text? {
  morning = trip.now
  given = try trip.standing_orders().last_where(it => it.order.is_meddle() or it.order == :let_go)
  if morning.beat - given.beat > news_beats { return none }
  time = clock_time(given.beat)
  lead = "{time}. Meddle {trip.meddles()} of {trip.edition.par()}:"
  match given.order {
    :block => "{lead} she blocks the street."
    :ring => "{lead} she rings at {hearers(morning, given.beat).join(" and ")}."
    :tow => "{lead} she tows the {(try morning.bicycle.cart()).title}."
    else => "{time}. She lets go."
  }
}

// The latest thing to have happened, if it's fresh.
fn news(morning: Morning) -> Text? {
  var items = List<(Int, Text)>()
  if morning.rang_at is some(beat) { items.push((beat, ringing(morning, beat))) }
  for happening in morning.record {
    items.push((happening.beat, "{clock_time(happening.beat)}. {report(happening.event)}"))
  }

  for walker in morning.walkers {
    if walker.turned_at is some(beat) {
      items.push((beat, "The {walker.actor.title} turns back to find another way."))
    }
  }

  (beat, words) = try items.max_by(item => item.0)
  if morning.beat - beat < news_beats { words } else { none }
}

fn hearers(morning: Morning, beat: Int) -> List<Text> {
  morning.walkers
    .filter(walker => walker.hurried_at == beat)
    .map(walker => "the {walker.actor.title}")
}

fn ringing(morning: Morning, beat: Int) -> Text {
  names = hearers(morning, beat)
  if names.is_empty() { return "Nobody is near enough to be hurried by the bell." }
  "The bell startles {names.join(" and ")}."
}

fn occupation(morning: Morning, rider_is: Str) -> Text? {
  if morning.bicycle.cart() is some(cart) and morning.walker(cart)?.errands is some([errand, ..]) {
    return "{rider_is} towing the {cart.title}, which is wanted for the {errand.title}."
  }

  if morning.walkers.first_where(walker => walker.is_stuck) is some(walker) {
    return "The {walker.actor.title} has no way round, and waits."
  }

  if morning.bicycle.stance == :blocking { return "{rider_is} blocking the street." }
  if morning.bicycle.following is some(actor) { return "{rider_is} following the {actor.title}." }
  none
}
