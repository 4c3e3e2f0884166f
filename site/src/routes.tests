// Stones 0 to 5 make a ring, and 6 is a dead end off 3.
fn ring() -> Network {
  Network { links: [[1, 5], [0, 2], [1, 3], [2, 4, 6], [3, 5], [4, 0], [3]] }
}

test "a route goes the short way round, or the long way if that's closed" {
  expect ring().route(0, 2) == [1, 2]
  expect ring().route(0, 2, closed: 1) == [5, 4, 3, 2]
}

test "there's no route past the mouth of a dead end, or onto the closed stone" {
  expect ring().route(0, 6, closed: 3) is none
  expect ring().route(0, 2, closed: 2) is none
}

test "someone who's standing on the closed stone can leave it, or stay" {
  expect ring().route(3, 6, closed: 3) == [6]
  expect ring().route(3, 3, closed: 3) == []
}

type Few = Size where it < 8

// The plain way to measure: shorten each stone's distance by its neighbors', over and over.
fn plain_distance(joins: [(Few, Few)], from: Few, to: Few, closed: Few) -> Int? {
  var distances = List.filled(8, 99)
  distances[from] = 0
  for _ in 0..8 {
    for (a, b) in joins {
      if b != closed { distances[b] = min(distances[b], distances[a] + 1) }
      if a != closed { distances[a] = min(distances[a], distances[b] + 1) }
    }
  }

  if distances[to] < 99 { distances[to] } else { none }
}

test "routes are as long as a plain search says" (
  joins: List<(Few, Few)>,
  from: Few,
  to: Few,
  closed: Few,
) {
  var network = Network(8)
  for (a, b) in joins { network.join(a, b) }
  length: Int? = network.route(from, to, closed: closed).map(route => Int(route.size))
  expect length == plain_distance(joins, from, to, closed)
}
