// Gaps and overlaps among the versions of one rule or passage. Each version is given as the days
// on which it's in force.
import ./days { Day, Days, Period }

// Returns the days between two versions on which there's none, though their parent is in force.
// `possible` has the days on which there could have been one, and those count as a later version.
pub fn gaps(versions: [Days], possible: Days, parent: Days) -> Days {
  claim every day: Day {
    result.includes(day)
      == (parent.includes(day)
        and not has_version(versions, day)
        and (any earlier: Day { earlier < day and has_version(versions, earlier) })
        and (any later: Day {
          later >= day and (has_version(versions, later) or possible.includes(later))
        }))
  }

  covered = days.union_of(versions)
  covered.union(possible)
    .extent()
    .intersection(covered.onward())
    .difference(covered)
    .intersection(parent)
}

pub spec fn has_version(versions: [Days], day: Day) -> Bool {
  any version in versions { version.includes(day) }
}

// `positions` says which versions are in force, on every day of the period.
pub data Overlap { period: Period, positions: List<Size> }

// A new overlap starts whenever a version joins or leaves.
pub fn overlaps(versions: [Days]) -> List<Overlap> {
  claim every overlap in result { is_true_of(overlap, versions) }
  claim every day: Day {
    if has_two(versions, day) {
      any overlap in result { overlap.period.has(day) }
    }
  }

  var found = List<Overlap>()
  periods = days.steady_periods(versions)
  for at, period in periods {
    invariant every i in 0..at {
      if has_two(versions, periods[i].from) {
        any overlap in found { overlap.period == periods[i] }
      }
    }

    positions = positions_on(versions, period.from)
    if positions.size > 1 { found.push(Overlap { period, positions }) }
  }

  found
}

pub spec fn has_two(versions: [Days], day: Day) -> Bool {
  any j in 0..versions.size {
    any i in 0..j { versions[i].includes(day) and versions[j].includes(day) }
  }
}

spec fn is_true_of(overlap: Overlap, versions: [Days]) -> Bool {
  every day: Day {
    if overlap.period.has(day) {
      has_two(versions, day) and lists_those_on(overlap.positions, versions, day)
    }
  }
}

spec fn lists_those_on(positions: [Size], versions: [Days], day: Day) -> Bool {
  (every at in positions { at < versions.size and versions[at].includes(day) })
    and every at in 0..versions.size {
      if versions[at].includes(day) { positions.has(at) }
    }
}

fn positions_on(versions: [Days], day: Day) -> List<Size> {
  claim lists_those_on(result, versions, day)
  claim (result.size > 1) == has_two(versions, day)

  var positions = List<Size>()
  for at, version in versions {
    if version.has(day) { positions.push(at) }
  }

  positions
}
