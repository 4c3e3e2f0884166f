// The steering keys that are down.
import ./point { Point }
import ./steering { direction_of }

var held = Set<Text>()

pub fn hold(key: Str) { @held.add(key) }

// Returns whether it was the last one down.
pub fn release(key: Str) -> Bool {
  if not @held.has(key) { return false }
  @held.swap_remove(key)
  @held.is_empty()
}

pub fn release_all() { @held.clear() }

// The way that they point together, which has no length if none is down.
pub fn direction() -> Point {
  var sum = Point {}
  for key in @held { sum = sum + (direction_of(key) else continue) }
  sum
}

// A key that's let go in another window is never reported.
task release_on_leaving {
  loop {
    await Window.wait_for(["blur"])
    release_all()
  }
}
