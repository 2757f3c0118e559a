// Periods and sets of days, which are exact however long they are.
import time

pub type Day = time.DayNumber

// The first day of the calendar. What has no starting day has been in force since then.
pub const first_day: Day = -719_528

pub fn parse_day(text: Str) -> Day? { (try time.Date.parse(text)).day_number() }

pub fn day_text(day: Day) -> Text { "{time.Date.from_day_number(day)}" }

// The days from `from` up to, but excluding, `until`. With no `until`, it never ends.
pub data Period { from: Day, until: Day? = none } where until is not some(end) or from < end

pub fn Period.has(self, day: Day) -> Bool {
  @from <= day and (@until is not some(end) or day < end)
}

pub fn Period.text(self) -> Text {
  match @until {
    none if @from == first_day => "on every day"
    none => "from {day_text(@from)} onward"
    some(end) if @from == first_day => "before {day_text(end)}"
    some(end) =>
      "from {day_text(@from)} until {day_text(end)} ({(end - @from).with_noun("day", "days")})"
  }
}

// A set of days. Its edges are the days on which it starts, stops, starts again and so on.
pub type Days { edges: List<Day> }
  claim is_rising(@edges)

spec fn is_rising(edges: [Day]) -> Bool {
  every j in 0..edges.size {
    every i in 0..j { edges[i] < edges[j] }
  }
}

spec fn is_inside(edges: [Day], day: Day) -> Bool { edges.count(edge => edge <= day) % 2 == 1 }

pub spec fn Days.includes(self, day: Day) -> Bool { is_inside(@edges, day) }

// Nothing is in force on the day before the calendar's first.
spec fn Days.includes_day_before(self, day: Day) -> Bool { day > first_day and @includes(day - 1) }

pub spec fn Days.starts_on(self, day: Day) -> Bool {
  @includes(day) and not @includes_day_before(day)
}

pub spec fn Days.stops_on(self, day: Day) -> Bool {
  @includes_day_before(day) and not @includes(day)
}

pub fn no_days() -> Days {
  claim every day: Day { not result.includes(day) }

  Days { edges: [] }
}

pub fn all_days() -> Days {
  claim every day: Day { result.includes(day) }

  Days { edges: [first_day] }
}

pub fn Period.days(self) -> Days {
  claim every day: Day { result.includes(day) == @has(day) }

  if @until is some(end) { Days { edges: [@from, end] } } else { Days { edges: [@from] } }
}

pub fn Days.has(self, day: Day) -> Bool {
  claim result == @includes(day)

  @edges.partition_point(edge => edge <= day) % 2 == 1
}

pub fn Days.is_empty(self) -> Bool {
  claim result == every day: Day { not @includes(day) }

  @edges.is_empty()
}

pub fn Days.is_endless(self) -> Bool {
  claim every day: Day {
    if result {
      any later: Day { later >= day and @includes(later) }
    }
  }

  @edges.size % 2 == 1
}

pub fn Days.changes_on(self, day: Day) -> Bool {
  claim result == (@starts_on(day) or @stops_on(day))

  @has(day) != (day > first_day and @has(day - 1))
}

// Returns the last day, up to and including this one, on which the set starts or stops.
pub fn Days.last_change(self, day: Day) -> Day? {
  claim every earlier: Day {
    if result is none and earlier <= day { not @includes(earlier) }
  }

  claim if result is not none { not @is_empty() }

  @edges.get(@edges.partition_point(edge => edge <= day) - 1)
}

// Returns the first day after this one on which the set starts or stops.
pub fn Days.next_change(self, day: Day) -> Day? {
  claim every later: Day {
    if result is none and later > day { @includes(later) == @includes(day) }
  }

  claim if result is not none { not @is_empty() }

  @edges.get(@edges.partition_point(edge => edge <= day))
}

// Puts every day from `start` onward in the set, or takes them all out.
pub fn Days.set_from(edit self, start: Day, is_included: Bool) {
  claim every day: Day {
    @includes(day) == if day < start { (old self).includes(day) } else { is_included }
  }

  @edges.truncate(@edges.partition_point(edge => edge < start))
  if (@edges.size % 2 == 1) != is_included { @edges.push(start) }
}

pub fn Days.union(self, other: Days) -> Days {
  claim every day: Day {
    result.includes(day) == (@includes(day) or other.includes(day))
  }

  combine(self, other, :union)
}

pub fn Days.intersection(self, other: Days) -> Days {
  claim every day: Day {
    result.includes(day) == (@includes(day) and other.includes(day))
  }

  combine(self, other, :intersection)
}

pub fn Days.difference(self, other: Days) -> Days {
  claim every day: Day {
    result.includes(day) == (@includes(day) and not other.includes(day))
  }

  combine(self, other, :difference)
}

type Operation = union | intersection | difference

fn Operation.keeps(self, is_in_left: Bool, is_in_right: Bool) -> Bool {
  match self {
    :union => is_in_left or is_in_right
    :intersection => is_in_left and is_in_right
    :difference => is_in_left and not is_in_right
  }
}

// Walks both lists of edges in order, and keeps those at which the answer changes.
fn combine(left: Days, right: Days, operation: Operation) -> Days {
  claim every day: Day {
    result.includes(day) == operation.keeps(left.includes(day), right.includes(day))
  }

  var edges = List<Day>(), i = 0, j = 0

  // The result is right up to `reached`, which is the last edge that was passed.
  spec var reached: Int = first_day - 1
  while next_edge(left.edges.get(i), right.edges.get(j)) is some(edge) {
    invariant splits_at(left.edges, i, reached) and splits_at(right.edges, j, reached)
    invariant is_rising(edges) and every kept in edges { kept <= reached }
    invariant (edges.size % 2 == 1) == operation.keeps(i % 2 == 1, j % 2 == 1)
    invariant every day: Day {
      if day <= reached {
        is_inside(edges, day) == operation.keeps(left.includes(day), right.includes(day))
      }
    }

    proof count_at_split(left.edges, i)
    proof count_at_split(right.edges, j)
    if left.edges.get(i) == edge { i += 1 }
    if right.edges.get(j) == edge { j += 1 }
    if operation.keeps(i % 2 == 1, j % 2 == 1) != (edges.size % 2 == 1) { edges.push(edge) }
    spec reached = edge
    proof count_at_split(left.edges, i)
    proof count_at_split(right.edges, j)
  }

  Days { edges }
}

// Whether just the first `at` edges have come by this day.
spec fn splits_at(edges: [Day], at: Int, day: Int) -> Bool {
  0 <= at <= edges.size
    and (at == 0 or edges[at - 1] <= day)
    and (at == edges.size or day < edges[at])
}

proof fn count_at_split(edges: [Day], at: Int) {
  require is_rising(edges)
  claim every day: Day {
    if splits_at(edges, at, day) { edges.count(edge => edge <= day) == at }
  }
}

fn next_edge(left: Day?, right: Day?) -> Day? {
  if left is some(a) and right is some(b) { min(a, b) } else { left else right }
}

// Returns the set's unbroken periods, in order.
pub fn Days.periods(self) -> List<Period> {
  claim every day: Day {
    @includes(day) == any period in result { period.has(day) }
  }

  // No period could be longer, since there's always a day between one and the next.
  claim every i in 1..result.size { result[i - 1].until is some(end) and end < result[i].from }

  List.filled_by((@edges.size + 1) / 2, i => Period {
    from: @edges[2 * i],
    until: @edges.get(2 * i + 1),
  })
}

// Returns the days from the set's first to its last, with its breaks filled in.
pub fn Days.extent(self) -> Days {
  claim every day: Day {
    result.includes(day)
      == ((any earlier: Day { earlier <= day and @includes(earlier) })
        and (any later: Day { later >= day and @includes(later) }))
  }

  from = @edges.first() else return no_days()
  Period { from, until: if @edges.size % 2 == 0 { @edges.last() } else { none } }.days()
}

// Returns every day from the set's first onward.
pub fn Days.onward(self) -> Days {
  claim every day: Day {
    result.includes(day) == any earlier: Day { earlier <= day and @includes(earlier) }
  }

  from = @edges.first() else return no_days()
  Period { from }.days()
}

pub fn union_of(sets: [Days]) -> Days {
  claim every day: Day {
    result.includes(day) == any set in sets { set.includes(day) }
  }

  var found = no_days()
  for set in sets { found = found.union(set) }

  found
}

// Cuts the whole calendar into periods, at each day on which one of the sets starts or stops.
pub fn steady_periods(sets: [Days]) -> List<Period> {
  claim every day: Day {
    any period in result { period.has(day) }
  }

  claim every i in 1..result.size { result[i - 1].until == result[i].from }
  claim every period in result {
    every set in sets {
      every day: Day {
        if period.has(day) { set.includes(day) == set.includes(period.from) }
      }
    }
  }

  periods_from(cuts_of(sets))
}

fn cuts_of(sets: [Days]) -> List<Day> {
  claim is_rising(result) and result.has(first_day)
  claim every set in sets {
    every edge in set.edges { result.has(edge) }
  }

  var cuts: List<Day> = [first_day]
  for set in sets { cuts.extend(set.edges) }

  cuts.sort()
  cuts.dedup()
  cuts
}

fn periods_from(cuts: [Day]) -> List<Period> {
  proved require is_rising(cuts) and cuts.has(first_day)
  claim result.size == cuts.size
  claim every i in 0..cuts.size {
    result[i].from == cuts[i] and result[i].until == cuts.get(i + 1)
  }

  claim every day: Day {
    any period in result { period.has(day) }
  }

  periods = List.filled_by(cuts.size, i => Period { from: cuts[i], until: cuts.get(i + 1) })
  prove every day: Day {
    any period in periods { period.has(day) }
  } by {
    spec passed = cuts.partition_point(cut => cut <= day)
    prove passed > 0 and periods[passed - 1].has(day)
  }

  periods
}
