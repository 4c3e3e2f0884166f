import ./story { Event }

// Routes are measured in stones, so this is what makes the shortest one look shortest on the map.
test "neighboring stones are all about the same distance apart" {
  for stone, neighbors in network.links {
    for other in neighbors { expect 9.3 < points[stone].distance(points[other]) < 10.7 }
  }
}

// The claims take the network as given, so this is what holds it to the streets that are drawn.
test "the stones are joined along each street, both ways, and in no other way" {
  var steps = 0
  for way in streets {
    row = [way.from.stone()] + paving(way).map(nearest_stone) + [way.to.stone()]
    for i in 1..row.size {
      expect network.links[row[i - 1]].has(row[i]) and network.links[row[i]].has(row[i - 1])
      steps += 2
    }
  }

  expect network.links.sum(neighbors => Int(neighbors.size)) == steps
}

// A walker or the bicycle would panic otherwise, which the claims don't rule out.
test "every stone can be reached" {
  for stone in 0..points.size { expect network.route(Corner.well.stone(), stone) is not none }
}

test "closing one stone never cuts a corner off, unless it's on the road from the West Gate" {
  for closed in Corner.all.size..points.size {
    is_gate_road = points[closed].x < Corner.fork.x and (points[closed].y - 333.0).abs() < 9.0
    expect network.route(Corner.hall.stone(), Corner.palace.stone(), closed: closed) is not none
    expect (network.route(Corner.gate.stone(), Corner.battery.stone(), closed: closed) is none)
      == is_gate_road
  }
}

test "the nearest stone to a corner is that corner" {
  for corner in Corner.all {
    expect nearest_stone(corner.point() + at(2.0, -2.0)) == corner.stone()
  }
}

test "of the corners, the first nine are in squares, and every event is held in one" {
  for stone in 0..Corner.all.size { expect is_square(stone) == (stone < 9) }
  for event in Event.all { expect is_square(event.place.stone()) }
}
