import ./days { Period }

fn lasting(from: Day) -> NamedNotice { NamedNotice { notice: "N", effect: Period { from }.days() } }

fn trial(from: Day, until: Day) -> NamedNotice {
  NamedNotice { notice: "T", effect: Period { from, until }.days() }
}

// Returns the periods of the last passage, where each one is inside the one before it.
fn innermost_periods(nested: [Mark]) -> List<Period> {
  var passages = Passages.new(), parent: PassageId? = none
  for mark in nested { parent = passages.add(Passage { parent, mark }) }
  passages.days_in_force()[nested.size - 1].periods()
}

test "a passage runs from its starting day up to its ending day" {
  expect innermost_periods([Mark { began_by: [lasting(10)], ended_by: [lasting(20)] }])
    == [Period { from: 10, until: 20 }]
}

test "a passage that ends on or before its starting day is never in force" {
  expect innermost_periods([Mark { began_by: [lasting(10)], ended_by: [lasting(each(9, 10))] }])
    .is_empty()
}

test "wording that a trial ended returns when the trial expires" {
  expect innermost_periods([Mark { ended_by: [trial(10, 20)] }])
    == [Period { from: days.first_day, until: 10 }, Period { from: 20 }]
}

test "wording doesn't return if another notice has ended it meanwhile" {
  expect innermost_periods([Mark { ended_by: [trial(10, 20), lasting(15)] }])
    == [Period { from: days.first_day, until: 10 }]
}

test "a trial that's made permanent on the day that it expires has no break" {
  expect innermost_periods([Mark { began_by: [trial(10, 20), lasting(20)] }])
    == [Period { from: 10 }]
}

test "a lasting change inside a trial's passage goes with the trial" {
  expect innermost_periods([
    Mark { began_by: [trial(10, 20)] },
    Mark {},
    Mark { began_by: [lasting(15)] },
  ]) == [Period { from: 15, until: 20 }]
}
