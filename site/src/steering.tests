import ./town { Corner, nearest_stone }

test "a key rides along a street that goes its way, and not across the river" {
  bridge = nearest_stone(at(385.0, 328.0))
  expect steer(bridge, at(1.0, 0.0)) == nearest_stone(points[bridge] + at(70.0, 0.0))
  expect steer(bridge, at(0.0, 1.0)) is none
}

test "a turn is taken from a little before the corner, or a little after" {
  for miss in [-25.0, 25.0] {
    turned =
      steer(nearest_stone(Corner.toll.point() + at(miss, 0.0)), at(0.0, 1.0)) else panic("no turn")
    expect points[turned].y > Corner.toll.y + 24.0
  }
}

expect steer(Corner.well.stone(), at(0.0, 0.0)) is none
