fn span(from: Day, until: Day?) -> Days { Period { from, until }.days() }

test "versions that meet have no gap and no overlap, in any order" {
  versions = [span(20, none), span(0, 10), span(10, 20)]
  expect gaps(versions, days.no_days(), days.all_days()).is_empty()
  expect overlaps(versions).is_empty()
}

test "one day is enough for a gap or an overlap" {
  expect gaps([span(0, 10), span(11, 20)], days.no_days(), days.all_days()) == span(10, 11)
  expect overlaps([span(0, 11), span(10, 20)])
    == [Overlap { period: Period { from: 10, until: 11 }, positions: [0, 1] }]
}

test "days without the parent are no gap" {
  parent = span(0, 12).union(span(15, none))
  expect gaps([span(0, 10), span(20, none)], days.no_days(), parent)
    == span(10, 12).union(span(15, 20))
}

test "a version that's never in force makes no gap" {
  expect gaps([span(0, 10), days.no_days()], days.no_days(), days.all_days()).is_empty()
  expect gaps([], days.no_days(), days.all_days()).is_empty()
}

test "a possible day counts as a later version, and never as an earlier one" {
  expect gaps([span(0, 10)], span(15, 20), days.all_days()) == span(10, 20)
  expect gaps([span(10, 20)], span(0, 5), days.all_days()).is_empty()
  expect gaps([days.no_days()], span(0, none), days.all_days()).is_empty()
}

test "an overlap says which versions it has, as they come and go" {
  expect overlaps([span(0, none), span(5, 8), span(3, none)]) == [
    Overlap { period: Period { from: 3, until: 5 }, positions: [0, 2] },
    Overlap { period: Period { from: 5, until: 8 }, positions: [0, 1, 2] },
    Overlap { period: Period { from: 8 }, positions: [0, 2] },
  ]
}
