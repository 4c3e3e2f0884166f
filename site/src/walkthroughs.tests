// Ways to play without the page: letting time pass, making each edition true, and other mornings
// that several tests need.
import ./editions { Edition }
import ./morning { Cue, Morning, Order }
import ./point { at }
import ./story { Actor, Event, noon }
import ./town { Corner, nearest_stone }
import ./trip { Trip }

// A test may run the town by itself, or a whole trip to it.
pub trait Clocked { move_on(edit self) }

pub Morning is Clocked {
  fn move_on(edit self) { @advance() }
}

pub Trip is Clocked {
  fn move_on(edit self) { @advance() }
}

// Any beats beyond noon change nothing.
pub fn pass<T: Clocked>(edit clocked: T, beats: Int) {
  for _ in 0..beats { clocked.move_on() }
}

// What a player sets out to do, as the walkthroughs below put it.
pub type Move = turn_back(Actor, stones_ahead: Int) | hurry(Actor, rings: Int) | deliver(Actor)

// Each order comes a game minute late, so that a walkthrough needs no superhuman timing.
fn give(edit trip: Trip, order: Order) {
  pass(edit trip, 10)
  _ = trip.obey(order) catch _ {}
  while trip.now.bicycle.is_moving() and not trip.now.is_over() { trip.advance() }
}

fn play(edit trip: Trip, move: Move) {
  match move {
    :turn_back(actor, stones_ahead) => {
      route = trip.now.walker(actor)?.route else return
      give(edit trip, :ride_to(route.get(stones_ahead) else return))
      give(edit trip, :block)
      while trip.now.walker(actor) is some(walker)
          and walker.route.has(trip.now.bicycle.stone)
          and not walker.is_stuck
          and not trip.now.is_over() {
        trip.advance()
      }
    }
    :hurry(actor, rings) => {
      give(edit trip, :follow(actor))
      for ring in 0..rings {
        if ring > 0 { pass(edit trip, 60) }
        give(edit trip, :ring)
      }
    }
    :deliver(cart) => {
      goal = trip.now.walker(cart)?.goal() else return
      give(edit trip, :follow(cart))
      give(edit trip, :tow)
      give(edit trip, :ride_to(goal))
    }
  }
}

pub fn walkthrough(edition: Edition) -> List<Move> {
  match edition {
    :notes => [:turn_back(:messenger, 35)]
    :draft => [:hurry(:bishop, 4)]
    :proofs => [:hurry(:mayor, 1), :deliver(:statue)]
    :first => [:turn_back(:messenger, 30), :deliver(:cannon), :hurry(:bishop, 4)]
    :revised => [
      :hurry(:captain, 1), :turn_back(:messenger, 25), :hurry(:bishop, 4), :deliver(:cannon),
      :turn_back(:messenger, 25),
    ]
    :reprint(_) => panic("a reprint has only its par morning")
  }
}

// She makes the moves, lets go, and then leaves the town alone.
pub fn played(edition: Edition, moves: [Move], until: Int = noon) -> Trip {
  var trip = Trip(edition)
  for move in moves { play(edit trip, move) }
  give(edit trip, :let_go)
  pass(edit trip, until - trip.now.beat)
  trip
}

// The fork is the Messenger's only way in, and he needs 267 beats from there to the Cross. The
// Charter is signed at beat 492, so opening it at 225 makes a dead heat.
pub fn fork_opened_at(edition: Edition, beat: Int) -> Trip {
  var trip = Trip(edition)
  trip.obey(:ride_to(Corner.fork.stone())) catch _ { panic("she wouldn't ride") }
  pass(edit trip, 48)
  trip.obey(:block) catch _ { panic("she wouldn't block") }
  pass(edit trip, beat - 48)
  trip.obey(:let_go) catch _ { panic("she wouldn't let go") }
  trip
}

pub fn ride_to(x: F64, y: F64) -> Order { :ride_to(nearest_stone(at(x, y))) }

// She gives each order at its beat, whether or not it's refused.
pub fn ridden(edition: Edition, cues: [Cue], until: Int = noon) -> Trip {
  var trip = Trip(edition)
  for cue in cues {
    pass(edit trip, cue.beat - trip.now.beat)
    _ = trip.obey(cue.order) catch _ {}
  }

  pass(edit trip, until - trip.now.beat)
  trip
}

// Plays the demonstration as the page does, and has `look` see it before each beat.
pub fn watch(edition: Edition, until: Int, look: fn(Trip)) -> ignorable Trip {
  var trip = Trip(edition, is_demonstration: true)
  while trip.now.beat < until {
    look(trip)
    _ = trip.take_cue()
    trip.advance()
  }

  trip
}

// The demonstration, as it is when the clock gets to this beat.
pub fn watched(edition: Edition, until: Int) -> Trip {
  watch(edition, until, _ => {})
}

// She catches up with the cart and hitches it, if it's still wanted, and then makes for a corner.
pub fn hauling(take trip: Trip, cart: Actor, to: Corner) -> Trip {
  give(edit trip, :follow(cart))
  _ = trip.obey(:tow) catch _ {}
  _ = trip.obey(:ride_to(to.stone())) catch _ {}
  trip
}

// How the morning really ends if she does nothing more, and doesn't even let go.
pub fn left_alone(take morning: Morning) -> Morning {
  pass(edit morning, noon - morning.beat)
  morning
}

pub fn events_in_turn(morning: Morning) -> List<Event> {
  morning.record.map(happening => happening.event)
}
