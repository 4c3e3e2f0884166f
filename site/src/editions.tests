import ./walkthroughs { Move, played, walkthrough }

fn wrong_lines(edition: Edition, moves: [Move]) -> List<Int> {
  slip = played(edition, moves).slip() else panic("it's noon")
  slip.map(erratum => erratum.line)
}

test "left alone, the morning contradicts every edition" {
  expect Edition.all.map(edition => wrong_lines(edition, []))
    == [[0], [1], [1, 2], [0, 1, 2, 3], [1, 2, 3, 4, 5]]
}

test "an edition makes claims only about its own events" {
  for edition in Edition.all {
    expect edition.claims()
      .flat_map(statement => statement.events())
      .all(event => edition.events().has(event))
  }
}

test "the Field Notes can be made true by blocking a bridge" {
  expect wrong_lines(:notes, walkthrough(:notes)) == []
}

test "the First Draft can be made true with the bell" {
  expect wrong_lines(:draft, walkthrough(:draft)) == []
}

test "the Proofs can be made true with a tow and the bell" {
  expect wrong_lines(:proofs, walkthrough(:proofs)) == []
}

test "the First Edition can be made true" { expect wrong_lines(:first, walkthrough(:first)) == [] }

test "the Revised Edition can be made true" {
  expect wrong_lines(:revised, walkthrough(:revised)) == []
}
