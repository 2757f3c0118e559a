import ./helpers { parsed, usual_list }

fn history_of(rule: Str, text: Str) -> List<Text> {
  book = parsed(text)
  scope = wording.scope_of(book, book.rules.get(rule) else panic("the test has this rule"))
  entries(book, scope).map(entry => "{entry.period.text()} [{entry.causes.join(" ")}] {entry.text}")
}

test "a notice that leaves the wording alone makes no entry" {
  expect history_of("1", `# 1: {until A: a | from A: a}`) == ["on every day [] 1 a"]
}

test "a rule that's never in force has one entry" {
  expect history_of("1", "# 1 from B until A: a") == ["on every day [] "]
}

test "a change in a parent is a cause" {
  expect history_of("2", "# 1 until B:\n## 2: a")
    == ["before 2020-02-01 [] 2 a", "from 2020-02-01 onward [B] "]
}

test "a notice that changes only what's not in force, or another rule, is no cause" {
  book = "# 1: \{until A: \{from AlsoB: a}} \{from B: b}\n# 2 from AlsoB: c"
  expect history_of("1", book) == ["before 2020-02-01 [] 1", "from 2020-02-01 onward [B] 1 b"]
}

test "a notice that began a passage isn't blamed for ending it, or the other way around" {
  expect history_of("1", "# 1 from A until B: a") == [
    "before 2020-01-01 [] ",
    "from 2020-01-01 until 2020-02-01 (31 days) [A] 1 a",
    "from 2020-02-01 onward [B] ",
  ]
}

test "a trial that's suspended doesn't expire, even on a day when its passage changes" {
  trial = "U trial 2019-12-01 until 2020-01-01\nS suspends U on 2019-12-31"
  book = parsed("# 1 from A, U: a", usual_list + trial)
  expect entries(book, wording.scope_of(book, [1])).map(entry => entry.causes.join(" "))
    == ["", "U", "U", "A"]
}
