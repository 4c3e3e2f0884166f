// The historian's bicycle, which keeps to the streets as everyone else does.
import ./routes { Stone }
import ./story { Actor }
import ./town { Corner, network, points }
import ./walker { stride, towing_pace }

// How many stones short she stays of someone whom she's following.
const polite_distance = 3

// She has only two hands, so she can't block a street and tow a cart at once.
pub type Stance = riding | blocking | towing(Actor)

pub type Bicycle {
  pub readonly stone: Stone = Corner.well.stone(),
  pub readonly route: List<Stone> = [],
  pub readonly following: Actor? = none,
  pub readonly stance: Stance = :riding,
  pub readonly faces_left: Bool = true,
  effort: Int = 0,
}
  // The barrier stays where it was put, and it's only carts that are towed.
  claim if @stance == :blocking { @route.is_empty() and @following is none }
  claim if @stance is :towing(cart) { cart.is_cart }

pub fn Bicycle.new() -> Bicycle { Bicycle {} }

pub fn Bicycle.barrier(self) -> Stone? {
  if @stance == :blocking { @stone } else { none }
}

pub fn Bicycle.cart(self) -> Actor? {
  if @stance is :towing(cart) { cart } else { none }
}

// Riding off opens the street, but a cart stays hitched.
pub fn Bicycle.ride_to(edit self, destination: Stone, following: Actor? = none) {
  if @stance == :blocking { @stance = :riding }
  @following = following
  if (@route.last() else @stone) == destination { return }
  @route = network.route(@stone, destination) else panic("the town's streets all join up")
}

pub fn Bicycle.block(edit self) {
  @route = []
  @following = none
  @stance = :blocking
}

// She can hitch a cart in passing, and rides on to where she was going.
pub fn Bicycle.hitch(edit self, cart: Actor) {
  proved require cart.is_cart

  if @following == cart { @ride_to(@stone) }
  @stance = :towing(cart)
}

pub fn Bicycle.let_go(edit self) { @stance = :riding }

pub fn Bicycle.is_moving(self) -> Bool {
  @route.size > if @following is none { 0 } else { polite_distance }
}

pub fn Bicycle.roll(edit self) {
  if not @is_moving() { return }
  @effort += if @stance is :towing(_) { towing_pace } else { stride }
  if @effort < stride { return }

  @effort -= stride
  next = @route.remove(0)
  @faces_left = points[next].x < points[@stone].x
  @stone = next
}
