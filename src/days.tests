type Small = Int where 0 <= it <= 11

fn on(text: Str) -> Day { parse_day(text) else panic("a test names a real date") }

fn set_of(members: [Small]) -> Days {
  var set = no_days()
  for day in members { set = set.union(Period { from: day, until: day + 1 }.days()) }
  set
}

test "a period has its first day and not its ending day" {
  period = Period { from: on("2024-02-28"), until: on("2024-03-01") }
  expect not period.has(on("2024-02-27"))
  expect period.has(on("2024-02-28")) and period.has(on("2024-02-29"))
  expect not period.has(on("2024-03-01"))
}

test "periods in words" {
  expect Period { from: first_day }.text() == "on every day"
  expect Period { from: first_day, until: on("2024-03-01") }.text() == "before 2024-03-01"
  expect Period { from: on("9999-12-31") }.text() == "from 9999-12-31 onward"
  expect Period { from: on("2024-02-28"), until: on("2024-03-01") }.text()
    == "from 2024-02-28 until 2024-03-01 (2 days)"
  expect Period { from: on("2023-02-28"), until: on("2023-03-01") }.text()
    == "from 2023-02-28 until 2023-03-01 (1 day)"
}

expect parse_day("0000-01-01") == first_day
expect parse_day("2023-02-29") is none
expect parse_day("1/3/2023") is none

test "periods that touch are one period" {
  expect set_of([3, 1, 2, 5]).periods()
    == [Period { from: 1, until: 4 }, Period { from: 5, until: 6 }]
  expect all_days().difference(set_of([3])).periods()
    == [Period { from: first_day, until: 3 }, Period { from: 4 }]
}

test "sets agree with plain lists of days" (left: List<Small>, right: List<Small>) {
  a = set_of(left)
  b = set_of(right)
  expect a.is_empty() == left.is_empty()
  for day in 0..=11 {
    expect a.union(b).has(day) == (left.has(day) or right.has(day))
    expect a.intersection(b).has(day) == (left.has(day) and right.has(day))
    expect a.difference(b).has(day) == (left.has(day) and not right.has(day))
    expect a.periods().any(period => period.has(day)) == left.has(day)
  }
}

test "a set that's changed from a day onward keeps its earlier days" (
  members: List<Small>,
  start: Small,
  is_included: Bool,
) {
  var set = set_of(members)
  set.set_from(start, is_included)
  for day in -1..=13 {
    expect set.has(day)
      == if day < start { members.any(member => member == day) } else { is_included }
    expect set.changes_on(day)
      == set.periods().any(period => period.from == day or period.until == day)
  }
}

expect all_days().changes_on(first_day) and not no_days().changes_on(first_day)
