const claims: List<Claim> = [:before(:charter, :ban), :before(:duel, :wedding), :absent(:arrest)]

fn in_turn(order: [Event]) -> List<Happening> {
  List.filled_by(order.size, beat => Happening { event: order[beat], beat, arrivals: [] })
}

test "a morning that goes as written needs no slip, whatever comes in between" {
  expect errata(claims, in_turn([:duel, :charter, :writ, :wedding, :ban])) == []
}

test "the slip has each claim that's wrong, and skips the one that's right" {
  expect errata(claims, in_turn([:ban, :duel, :charter, :wedding, :arrest]))
    == [Erratum { line: 0, fault: :reversed }, Erratum { line: 2, fault: :happened(:arrest) }]
}

test "keeping the later event from happening at all doesn't make a claim true" {
  expect errata(claims, in_turn([:charter, :wedding]))
    == [Erratum { line: 0, fault: :missing(:ban) }, Erratum { line: 1, fault: :missing(:duel) }]
}

test "an empty morning bears out only what never happened" {
  expect errata(claims, in_turn([])).map(erratum => erratum.line) == [0, 1]
  expect errata([], in_turn([:ban])) == []
}

test "of two events in one beat, neither is before the other" {
  record = [Event.ban, :charter].map(event => Happening { event, beat: 492, arrivals: [] })
  expect errata([:before(:ban, :charter), :before(:charter, :ban)], record)
    == [Erratum { line: 0, fault: :tied }, Erratum { line: 1, fault: :tied }]
}
