import ./book { errata }
import ./morning { Morning, Order }
import ./story { Actor }

// What a player sets out to do, as the walkthroughs below put it.
type Move = turn_back(Actor, stones_ahead: Int) | hurry(Actor, rings: Int) | deliver(Actor)

fn pass(edit morning: Morning, ticks: Int) {
  for _ in 0..ticks { morning.advance() }
}

// Each order comes a game minute late, so that a walkthrough needs no superhuman timing.
fn give(edit morning: Morning, order: Order) {
  pass(edit morning, 10)
  _ = morning.obey(order) catch _ {}
  while morning.bicycle.is_moving() and not morning.is_over() { morning.advance() }
}

fn play(edit morning: Morning, move: Move) {
  match move {
    :turn_back(actor, stones_ahead) => {
      route = morning.walker(actor)?.route else return
      give(edit morning, :ride_to(route.get(stones_ahead) else return))
      give(edit morning, :block)
      while morning.walker(actor) is some(walker)
          and walker.route.has(morning.bicycle.stone)
          and not walker.is_stuck
          and not morning.is_over() {
        morning.advance()
      }
    }
    :hurry(actor, rings) => {
      give(edit morning, :follow(actor))
      for ring in 0..rings {
        if ring > 0 { pass(edit morning, 60) }
        give(edit morning, :ring)
      }
    }
    :deliver(cart) => {
      goal = morning.walker(cart)?.goal() else return
      give(edit morning, :follow(cart))
      give(edit morning, :tow)
      give(edit morning, :ride_to(goal))
    }
  }
}

fn wrong_lines(edition: Edition, moves: [Move]) -> List<Int> {
  var morning = Morning(edition.events())
  for move in moves { play(edit morning, move) }
  give(edit morning, :let_go)
  pass(edit morning, 1800)
  errata(edition.claims(), morning.order()).map(erratum => erratum.line)
}

test "left alone, the morning contradicts every edition" {
  expect Edition.all.map(edition => wrong_lines(edition, []))
    == [[0], [1], [1, 2], [0, 1, 2, 3], [1, 2, 3, 4, 5]]
}

test "an edition makes claims only about its own events" {
  for edition in Edition.all {
    expect edition.claims()
      .flat_map(statement => statement.events())
      .all(event => edition.events().has(event))
  }
}

test "the Field Notes can be made true by blocking a bridge" {
  expect wrong_lines(:notes, [:turn_back(:messenger, 35)]) == []
}

test "the First Draft can be made true with the bell" {
  expect wrong_lines(:draft, [:hurry(:bishop, 4)]) == []
}

test "the Proofs can be made true with a tow and the bell" {
  expect wrong_lines(:proofs, [:hurry(:mayor, 1), :deliver(:statue)]) == []
}

test "the First Edition can be made true" {
  expect wrong_lines(:first, [:turn_back(:messenger, 30), :deliver(:cannon), :hurry(:bishop, 4)])
    == []
}

test "the Revised Edition can be made true" {
  expect wrong_lines(:revised, [
    :hurry(:captain, 1), :turn_back(:messenger, 25), :hurry(:bishop, 4), :deliver(:cannon),
    :turn_back(:messenger, 25),
  ]) == []
}
