import ./editions { Edition, editions }
import ./meddling { Meddling, order_for }
import ./town { Corner }
import ./trip { Trip }
import ./walkthroughs { events_in_turn, pass, ridden }

fn summary(morning: Morning, actor: Actor) -> List<Text> {
  walker = morning.walker(actor) else panic("not in the cast")
  spans(morning, walker).map(span => "{span.activity.name} {span.from}-{span.to}")
}

// After the Duel's four minutes he has 77 stones to go, and the Bishop comes at 11:10.
test "the Captain waits for the Poet, and then for the Bishop" {
  forecast = Trip(:draft).forecast.outcome
  expect summary(forecast, :captain) == [
    "traveling 0-410", "waiting 410-487", "engaged 487-527",
    "traveling 527-912", "waiting 912-1300", "engaged 1300-1360",
  ]
  expect knot(forecast, forecast.record[3]) == Knot { top: 1, bottom: 4, lane: 3 }
}

test "when a cart never comes, the others wait until noon" {
  var trip = Trip(:proofs)
  trip.obey(:ride_to(Corner.tannery.stone()))
  pass(edit trip, 80)
  trip.obey(:tow)
  pass(edit trip, noon)
  expect summary(trip.forecast.outcome, :mayor).last() == "waiting 801-1800"
  expect summary(trip.forecast.outcome, :statue)[0] == "traveling 81-1800"
}

test "however she meddles, each lane runs forward without a gap, and stops by noon" (
  edition: Edition,
  meddlings: List<(Meddling, u8)>,
) {
  var trip = Trip(edition)
  for (meddling, beats) in meddlings[..min(12, meddlings.size)] {
    _ = trip.obey(order_for(meddling)) catch _ {}
    pass(edit trip, beats)
    for walker in trip.forecast.outcome.walkers {
      var reached = walker.sets_out
      for span in spans(trip.forecast.outcome, walker) {
        expect span.from == reached and span.from <= span.to <= noon
        reached = span.to
      }
    }
  }
}

// The narrowest chart is that of a window 320 pixels wide.
fn are_names_clear(forecast: Morning, width: F64) -> Bool {
  chart = Chart { width, lanes: forecast.walkers.size }
  marks = forecast.record.map(it => mark_of(forecast, it, chart))
  placed = legends(forecast, chart)
  names = List.filled_by(marks.size, i => name_patch(placed[i].event, marks[i], placed[i].offset))
  placed.map(it => it.event) == events_in_turn(forecast) and names.all(name => {
    names.count(other => name.overlaps(other)) == 1
      and not marks.any(mark => name.overlaps(patch(mark, 18.0, 18.0)))
  })
}

test "at each stage of each par morning, every event's name is clear of the others and the marks" {
  edition = each(editions)
  cues = edition.par_morning()
  for i, cue in cues {
    forecast = ridden(edition, cues[..=i], until: cue.beat).forecast.outcome
    expect [170.0, 225.0, 650.0].all(width => are_names_clear(forecast, width))
  }
}

test "however she meddles, there's room for every event's name on the narrowest chart" (
  edition: Edition,
  meddlings: List<(Meddling, u8)>,
) {
  set_time_limit(120s)
  var trip = Trip(edition)
  for (meddling, beats) in meddlings[..min(12, meddlings.size)] {
    _ = trip.obey(order_for(meddling)) catch _ {}
    pass(edit trip, beats)
    expect are_names_clear(trip.forecast.outcome, 170.0)
  }
}
