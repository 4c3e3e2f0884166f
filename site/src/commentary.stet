// The line under the map, which says what's going on.
import ./morning { Morning, Refusal }
import ./story { Event, clock_time, ticks_per_minute }

// How long something is worth remarking on.
pub const news_ticks = 6 * ticks_per_minute

pub table report(event: Event) -> Str {
  :ban       => "The Messenger cries the Duke’s Ban, all forty clauses of it."
  :charter   => "The Mayor signs the Charter, and blots it."
  :duel      => "The Captain and the Poet fight their Duel. Both miss."
  :writ      => "The Messenger nails the Writ to the Bishop’s door."
  :wedding   => "The Bishop marries the Captain to his Bride."
  :unveiling => "The Mayor unveils the Statue, and the Poet reads an ode at it."
  :feast     => "The Bride cuts the Cake. The Mayor has two slices."
  :salute    => "The Captain fires the Salute, and loses his eyebrows."
  :arrest    => "The Messenger arrests the Poet, for the ode."
}

pub table excuse(refusal: Refusal) -> Str {
  :too_wide      => "A square is too wide to block. Try a street."
  :still_ringing => "The bell is still ringing."
  :no_cart       => "There’s no cart within reach that needs a tow."
  :too_late      => "It’s noon, and the page has gone to press."
}

pub fn commentary(morning: Morning) -> Text {
  if morning.is_over() { return "Noon. The page has gone to press." }
  news(morning) else occupation(morning)
}

// The latest thing to have happened, if it's fresh.
fn news(morning: Morning) -> Text? {
  var items = List<(Int, Text)>()
  if morning.rang_at is some(tick) { items.push((tick, ringing(morning, tick))) }
  for happening in morning.record {
    items.push((happening.tick, "{clock_time(happening.tick)}. {report(happening.event)}"))
  }

  for walker in morning.walkers {
    if walker.turned_at is some(tick) {
      items.push((tick, "The {walker.actor.title} turns back to find another way."))
    }
  }

  (tick, words) = try items.max_by(item => item.0)
  if morning.tick - tick < news_ticks { words } else { none }
}

fn ringing(morning: Morning, tick: Int) -> Text {
  hearers = morning.walkers.filter(walker => walker.hurried_at == tick)
  names = hearers.map(walker => "the {walker.actor.title}")
  if names.is_empty() { return "Nobody is near enough to be hurried by the bell." }
  "The bell startles {names.join(" and ")}."
}

fn occupation(morning: Morning) -> Text {
  if morning.bicycle.cart() is some(cart) and morning.walker(cart)?.errands is some([errand, ..]) {
    return "You’re towing the {cart.title}, which is wanted for the {errand.title}."
  }

  if morning.walkers.first_where(walker => walker.is_stuck) is some(walker) {
    return "The {walker.actor.title} has no way round, and waits."
  }

  if morning.bicycle.stance == :blocking { return "You’re blocking the street." }
  if morning.bicycle.following is some(actor) { return "You’re following the {actor.title}." }
  if morning.tick == 0 {
    return "Click a street to ride there, or steer with the arrow keys."
  }

  "The town goes about its business."
}
