import ./walkthroughs { pass }

fn at_minute(minute: Int) -> Morning {
  var morning = Morning([:duel, :wedding])
  pass(edit morning, minute * beats_per_minute)
  morning
}

test "the wedding party is drawn as dawdling, walking, waiting, engaged and done" {
  expect poses(at_minute(5)).map(pose => pose.mood) == [:walking, :walking, :dawdling, :dawdling]
  expect poses(at_minute(100)).map(pose => pose.mood) == [:waiting, :done, :walking, :waiting]
  expect poses(at_minute(133)).map(pose => pose.mood) == [:engaged, :done, :engaged, :engaged]
}

test "those in one square stand in a row, and a click picks the one that it's on" {
  morning = at_minute(100)
  expect poses(morning)[0].point == at(601.5, 130.0) and poses(morning)[3].point == at(628.5, 130.0)
  expect actor_at(morning, at(600.0, 115.0)) == :captain
    and actor_at(morning, at(630.0, 115.0)) == :bride
  expect actor_at(morning, at(680.0, 125.0)) is none
}
