const claims: List<Claim> = [:before(:charter, :ban), :before(:duel, :wedding), :absent(:arrest)]

test "a morning that goes as written needs no slip, whatever comes in between" {
  expect errata(claims, [:duel, :charter, :writ, :wedding, :ban]) == []
}

test "the slip has each claim that's wrong, and skips the one that's right" {
  expect errata(claims, [:ban, :duel, :charter, :wedding, :arrest])
    == [Erratum { line: 0, fault: :reversed }, Erratum { line: 2, fault: :happened(:arrest) }]
}

test "keeping the later event from happening at all doesn't make a claim true" {
  expect errata(claims, [:charter, :wedding])
    == [Erratum { line: 0, fault: :missing(:ban) }, Erratum { line: 1, fault: :missing(:duel) }]
}

test "an empty morning bears out only what never happened" {
  expect errata(claims, []).map(erratum => erratum.line) == [0, 1]
  expect errata([], [:ban]) == []
}
