// Finds shortest routes. A street is a row of paving stones, all about the same distance apart, so
// the length of a route is the number of stones that it steps on.

// A stone is known by its position in the network's list.
pub type Stone = Size

// For each stone, the stones that are one step from it.
pub type Network { pub readonly links: List<List<Stone>> }
  claim every stone in 0..@links.size {
    every other in @links[stone] { other < @links.size }
  }

pub fn Network.new(stones: Size) -> Network {
  Network { links: List.filled(stones, List<Stone>()) }
}

pub fn Network.join(edit self, a: Stone, b: Stone) {
  require a < @links.size and b < @links.size

  @links[a].push(b)
  @links[b].push(a)
}

pub spec fn is_step(network: Network, from: Stone, to: Stone) -> Bool {
  from < network.links.size and network.links[from].has(to)
}

// A route lists the stones to step on, so it leaves out the one that it starts from.
pub spec fn is_walk(network: Network, from: Stone, route: [Stone]) -> Bool {
  every i in 0..route.size {
    is_step(network, if i == 0 { from } else { route[i - 1] }, route[i])
  }
}

pub spec fn is_open_route(
  network: Network,
  from: Stone,
  to: Stone,
  closed: Stone?,
  route: [Stone],
) -> Bool {
  is_walk(network, from, route)
    and (route.last() else from) == to
    and (every i in 0..route.size { closed != route[i] })
}

pub spec fn is_shortest_open_route(
  network: Network,
  from: Stone,
  to: Stone,
  closed: Stone?,
  route: [Stone],
) -> Bool {
  is_open_route(network, from, to, closed, route) and every other: List<Stone> {
    if is_open_route(network, from, to, closed, other) { route.size <= other.size }
  }
}

// `next` is the first stone of a shortest route.
pub spec fn is_step_toward(network: Network, from: Stone, next: Stone, to: Stone) -> Bool {
  any route: List<Stone> {
    is_shortest_open_route(network, from, to, none, route) and route.first() == next
  }
}

pub spec fn is_cut_off(network: Network, from: Stone, to: Stone, closed: Stone?) -> Bool {
  every route: List<Stone> { not is_open_route(network, from, to, closed, route) }
}

// Returns the shortest route that doesn't step on `closed`, or none if every route does.
pub fn Network.route(self, from: Stone, to: Stone, closed: Stone? = none) -> List<Stone>? {
  require from < @links.size and to < @links.size
  claim match result {
    some(route) => is_shortest_open_route(self, from, to, closed, route)
    none => is_cut_off(self, from, to, closed)
  }

  visits = explore(self, from, closed)
  prove every other: List<Stone> {
    if is_open_route(self, from, to, closed, other) { is_within(visits, to, other.size) }
  } by {
    no_route_is_shorter(self, from, to, closed, visits, other)
  }

  if visits[to] is none { return none }
  retrace(self, from, to, closed, visits)
}

// How a search first came to a stone.
data Visit { steps: Int, previous: Stone }

spec fn is_within(visits: [Visit?], stone: Stone, steps: Int) -> Bool {
  stone < visits.size and visits[stone] is some(visit) and visit.steps <= steps
}

spec fn is_at(visits: [Visit?], stone: Stone, steps: Int) -> Bool {
  stone < visits.size and visits[stone] is some(visit) and visit.steps == steps
}

// Each visit but the first is one open step on from an earlier one.
spec fn leads_back(network: Network, from: Stone, closed: Stone?, visits: [Visit?]) -> Bool {
  visits.size == network.links.size and is_at(visits, from, 0) and every stone in 0..visits.size {
    if stone != from and visits[stone] is some(visit) {
      visit.steps > 0
        and closed != stone
        and is_step(network, visit.previous, stone)
        and is_at(visits, visit.previous, visit.steps - 1)
    }
  }
}

// Every open step from this stone has been tried.
spec fn is_explored(network: Network, closed: Stone?, visits: [Visit?], stone: Stone) -> Bool {
  if visits[stone] is some(visit) {
    every next in network.links[stone] {
      closed == next or is_within(visits, next, visit.steps + 1)
    }
  }
}

// A breadth-first search, which spreads out from `from` one step at a time.
fn explore(network: Network, from: Stone, closed: Stone?) -> List<Visit?> {
  proved require from < network.links.size
  claim leads_back(network, from, closed, result)
  claim every stone in 0..result.size { is_explored(network, closed, result, stone) }

  var visits = List<Visit?>.filled(network.links.size, none)
  visits[from] = Visit { steps: 0, previous: from }
  var frontier: List<Stone> = [from], steps = 0
  while not frontier.is_empty() {
    frontier = spread(network, from, closed, frontier, steps, edit visits)
    steps += 1
  }

  visits
}

// The search has gone `steps` from its start, and only the frontier is left to explore.
spec fn has_spread(
  network: Network,
  closed: Stone?,
  visits: [Visit?],
  frontier: [Stone],
  steps: Int,
) -> Bool {
  (every stone in frontier { is_at(visits, stone, steps) }) and every stone in 0..visits.size {
    if visits[stone] is some(visit) {
      visit.steps <= steps and (frontier.has(stone) or is_explored(network, closed, visits, stone))
    }
  }
}

// Visits the stones that are one step beyond the frontier, and returns them.
fn spread(
  network: Network,
  from: Stone,
  closed: Stone?,
  frontier: [Stone],
  steps: Int,
  edit visits: List<Visit?>,
) -> List<Stone> {
  proved require steps >= 0 and leads_back(network, from, closed, visits)
  proved require has_spread(network, closed, visits, frontier, steps)
  claim leads_back(network, from, closed, visits)
  claim has_spread(network, closed, visits, result, steps + 1)

  var beyond = List<Stone>()
  for done, stone in frontier {
    for tried, next in network.links[stone] {
      invariant has_only_added(old visits, visits, beyond, steps + 1)
      invariant every i in 0..done { is_explored(network, closed, visits, frontier[i]) }
      invariant every other in network.links[stone][..tried] {
        closed == other or is_within(visits, other, steps + 1)
      }

      if closed == next or visits[next] is not none { continue }
      visits[next] = Visit { steps: steps + 1, previous: stone }
      beyond.push(next)
    }
  }

  beyond
}

spec fn has_only_added(before: [Visit?], after: [Visit?], added: [Stone], steps: Int) -> Bool {
  before.size == after.size
    and (every stone in added { is_at(after, stone, steps) })
    and every stone in 0..after.size {
      after[stone] == before[stone] or (before[stone] is none and added.has(stone))
    }
}

fn retrace(
  network: Network,
  from: Stone,
  to: Stone,
  closed: Stone?,
  visits: [Visit?],
) -> List<Stone> {
  proved require leads_back(network, from, closed, visits)
  proved require to < visits.size and visits[to] is not none
  claim is_open_route(network, from, to, closed, result) and is_at(visits, to, result.size)

  var route = List<Stone>(), stone = to
  while stone != from {
    invariant is_open_route(network, stone, to, closed, route)

    // The steps that are left to retrace, and those already in the route, add up to the whole.
    invariant stone < visits.size
      and visits[stone] is some(here)
      and is_at(visits, to, here.steps + route.size)

    visit = visits[stone] else panic("a visit leads back to a stone that wasn't visited")
    route.insert(0, stone)
    stone = visit.previous
  }

  route
}

// A finished search reaches the end of any open route in no more steps than the route takes.
proof fn no_route_is_shorter(
  network: Network,
  from: Stone,
  to: Stone,
  closed: Stone?,
  visits: [Visit?],
  route: [Stone],
) {
  require leads_back(network, from, closed, visits)
  require every stone in 0..visits.size { is_explored(network, closed, visits, stone) }
  require is_open_route(network, from, to, closed, route)
  claim is_within(visits, to, route.size)

  prove every i in 0..route.size { is_within(visits, route[i], i + 1) }
}
