import ./book { errata }
import ./morning { Happening, Morning, Order }
import ./story { Event }
import ./walkthroughs { left_alone, pass }

// An order that's refused is passed over, as it is on the page.
fn record_of(cues: [Cue]) -> List<Happening> {
  var morning = Morning(Event.all)
  for cue in cues {
    pass(edit morning, cue.beat - morning.beat)
    _ = morning.obey(cue.order) catch _ {}
  }

  left_alone(morning).record
}

fn meddles_of(printing: Reprint) -> List<Cue> {
  printing.par_morning.filter(cue => cue.order is :block | :ring | :tow)
}

test "there are fifteen reprints at each par from 2 to 5, whose mornings have just that many meddles" {
  pars = [2, 3, 4, 5].flat_map(par => List.filled(15, par))
  expect reprints.map(it => meddles_of(it).size) == pars
  for i, par in pars { expect par_of_reprint(i + 1) == par }
}

test "each has three to six different claims" {
  expect reprints.all(it => 3 <= it.claims.size <= 6 and Set.of(it.claims).size == it.claims.size)
}

test "left alone, each has at least two errata, and no two get the same set of claims wrong" {
  record = record_of([])
  wrong = reprints.map(it => errata(it.claims, record).map(erratum => it.claims[erratum.line]))
  for i, claims in wrong {
    expect claims.size >= 2
    expect not wrong[..i].any(
      other => other.size == claims.size and other.all(it => claims.has(it))
    )
  }
}

test "a par morning bears out every claim, each 'before' by a minute or more" {
  printing = reprint(each(1..=60))
  beats = Map.of(record_of(printing.par_morning), it => (it.event, it.beat))
  for statement in printing.claims {
    match statement {
      :before(first, second) => expect beats[second] - beats[first] >= 10
      :absent(event) => expect not beats.has(event)
    }
  }
}

test "leaving any one meddle out of a par morning leaves an erratum" {
  printing = reprint(each(1..=60))
  for meddle in meddles_of(printing) {
    others = printing.par_morning.filter(cue => cue != meddle)
    expect others.size == printing.par_morning.size - 1
    expect not errata(printing.claims, record_of(others)).is_empty()
  }
}

test "a par morning still wins if every order comes as its minute ends" {
  printing = reprint(each(1..=60))
  late = printing.par_morning.map(cue => Cue(cue.beat + 9, cue.order))
  expect errata(printing.claims, record_of(late)).is_empty()
}

// 10:31 is beat 910.
test "Block, Ring and Tow are each used in at least fifteen, and so is a meddle after 10:30" {
  for order in [Order.block, :ring, :tow] {
    expect reprints.count(it => meddles_of(it).any(cue => cue.order == order)) >= 15
  }

  expect reprints.count(it => meddles_of(it).any(cue => cue.beat >= 910)) >= 15
}
