// Orders for generated tests to give, kept to stones that are on the map.
import ./morning { Order }
import ./routes { Stone }
import ./story { Actor }
import ./town { points }

pub type Meddling = ride(u16) | chase(Actor) | block | ring | tow | let_go

pub table order_for(meddling: Meddling) -> Order {
  :ride(stone)  => :ride_to(Stone(stone) % points.size)
  :chase(actor) => :follow(actor)
  :block        => :block
  :ring         => :ring
  :tow          => :tow
  :let_go       => :let_go
}
