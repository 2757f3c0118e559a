import ./helpers { parsed, usual_list }

// Neither of these notices ever has effect.
const called_off = """
  Withdrawn effective 2020-01-01
  X withdraws Withdrawn on 2020-01-01
  PutOff effective 2020-01-01
  X suspends PutOff on 2020-01-01
  """

fn report(text: Str) -> List<Text> {
  find(parsed(text, usual_list + called_off)).map(problem => problem.text("book"))
}

test "replacements, insertions, repeals and breaks for a trial are no problem" {
  expect report(`{until A: a | from A until B: b | from B: c} {until T: d | from T: e}`) == []
  expect report(`{from A until C: {until B: a | from B: b}} {until T: c}`) == []
  expect report("# 1 from A until B: a\n# 1 from B until C: b") == []
  expect report("# 1 until T: \{until A: a | from A: b}") == []
}

test "a gap names the versions on each side of it" {
  expect report("\{from C: c\n| until A: a\n| from A until B: b}") == [
    `book:1: gap: a passage in the preamble has no version from 2020-02-01 until 2020-03-01 (29 days), between "from A until B" (line 3) and "from C" (line 1)`,
  ]
}

test "a gap before the first version or after the last names the one side that it has" {
  expect report("\{from A until B: a\n| from B until C: b} \{until T: c}") == [
    `book:1: gap: a passage in the preamble has no version before 2020-01-01, ahead of "from A until B" (line 1)`,
    `book:2: gap: a passage in the preamble has no version from 2020-03-01 onward, after "from B until C" (line 2)`,
  ]
}

test "a gap has no sides if no version is ever in force" {
  expect report("# 1 from C:\n\{until A: a\n| until B: b}") == [
    `book:2: never in force: "until A" (line 2) in rule 1`,
    "book:2: gap: a passage in rule 1 has no version from 2020-03-01 onward",
    `book:3: never in force: "until B" (line 3) in rule 1`,
  ]
}

test "a gap after the last version stops while a trial interrupts its parent" {
  expect report("# 1 until T:\n\{until A: a | from T: b}").filter(line => line.contains("gap")) == [
    "book:2: gap: a passage in rule 1 has no version from 2020-01-01 until 2020-01-10 (9 days), after \"until A\" (line 2)",
    "book:2: gap: a passage in rule 1 has no version from 2020-02-10 onward, after \"until A\" (line 2)",
  ]
}

test "a rule that moves to another chapter can leave a gap" {
  expect report("# 1 until A:\n## 9:\n# 2 from B:\n## 9:") == [
    `book:4: gap: rule 9 has no version from 2020-01-01 until 2020-02-01 (31 days), between "undated" (line 2) and "undated" (line 4)`,
  ]
}

test "wording that returns from a trial can overlap its successor" {
  expect report("# 1: \{until T: a | from T until B: b | from B: c}") == [
    `book:1: overlap: a passage in rule 1 has 2 versions from 2020-02-10 onward: "until T" (line 1), "from B" (line 1)`,
  ]
  expect report("# 1: \{until T, B: a | from T until B: b | from B: c}") == []
}

test "an overlap names all of its versions, as they come and go" {
  expect report("\{until C: a\n| from A: b\n| from B: c}") == [
    `book:2: overlap: a passage in the preamble has 2 versions from 2020-01-01 until 2020-02-01 (31 days): "until C" (line 1), "from A" (line 2)`,
    `book:2: overlap: a passage in the preamble has 3 versions from 2020-02-01 until 2020-03-01 (29 days): "until C" (line 1), "from A" (line 2), "from B" (line 3)`,
    `book:3: overlap: a passage in the preamble has 2 versions from 2020-03-01 onward: "from A" (line 2), "from B" (line 3)`,
  ]
}

test "the problems of one line come in order of date, whatever their kinds" {
  expect report(`{from C: {ref 9}} {until A: a | from B: b} {until T: c | until B: d}`)
      .map(line => line.cut(',').0)
    == [
      `book:1: overlap: a passage in the preamble has 2 versions before 2020-01-10: "until T" (line 1)`,
      "book:1: gap: a passage in the preamble has no version from 2020-01-01 until 2020-02-01 (31 days)",
      "book:1: gap: a passage in the preamble has no version from 2020-02-01 until 2020-02-10 (9 days)",
      "book:1: broken reference: the preamble cites rule 9",
    ]
}

test "a reference is broken only while it's in force and its rule isn't" {
  expect report("# 1: \{from B: \{ref 2.1}}\n# 2 until T:\n## 2.1 until C: a") == [
    "book:1: broken reference: rule 1 cites rule 2.1, which is not in force from 2020-02-01 until 2020-02-10 (9 days)",
    "book:1: broken reference: rule 1 cites rule 2.1, which is not in force from 2020-03-01 onward",
  ]
  expect report("\{ref 2}\n# 2 until A: a\n# 2 from A: b") == []
}

test "whitespace and braces with nothing in them leave a rule empty" {
  nothing = each("", " \t\n\n", "\u{c}\u{a0}\u{200b}", `{until A: | from A: {from B: }}`)
  expect report("\{ref 2}\n# 2:{nothing}\n# 3: a")
    == ["book:1: broken reference: the preamble cites rule 2, which is empty on every day"]
}

test "a title, words, a reference or an inner rule is enough, even one that's empty itself" {
  content = each(" a", "\n\\#", `{ref 2}`, "\n### 3:", `{until A: a | from A: {from A: b}}`)
  expect report("\{ref 2}\n# 2:{content}") == []
}

test "an empty version closes a gap, and its rule is only empty while no version has words" {
  expect report("# 2 until A: a\n# 2 from A until B:\n# 2 from B: b") == []
  expect report("\{from A: \{ref 2}}\n# 2 until C:\n# 2 from B: b") == [
    "book:1: broken reference: the preamble cites rule 2, which is empty from 2020-01-01 until 2020-02-01 (31 days)",
    `book:3: overlap: rule 2 has 2 versions from 2020-02-01 until 2020-03-01 (29 days): "until C" (line 2), "from B" (line 3)`,
  ]
}

test "a reference to a rule that never existed is broken" {
  expect report(`{ref 9}`) == [
    "book:1: broken reference: the preamble cites rule 9, which is not in the rulebook, on every day",
  ]
}

test "only the outermost passage that's never in force is reported" {
  expect report("# 1 until A:\n\{from B: \{from C: \{ref 9}}}")
    == [`book:2: never in force: "from B" (line 2) in rule 1`]
}

test "a passage whose from notices never have effect is never in force on purpose" {
  names = each("Withdrawn", "PutOff", "Withdrawn, PutOff")
  expect report("\{until {names}: a | from {names}: \{from B until A: b}}\n# 1 from {names}: c")
    == []
}

test "one from notice that has effect is enough to report a passage, and so is none" {
  expect report("\{from Withdrawn, B until A: a}\n# 1 from A: \{until Withdrawn, A: b}") == [
    `book:1: never in force: "from Withdrawn, B until A" (line 1) in the preamble`,
    `book:2: never in force: "until Withdrawn, A" (line 2) in rule 1`,
  ]
}

test "what's called off still leaves its gaps and broken references" {
  expect report("\{from Withdrawn: a | from PutOff: b}\n\{ref 1}\n# 1 from Withdrawn: c") == [
    "book:1: gap: a passage in the preamble has no version on every day",
    "book:2: broken reference: the preamble cites rule 1, which is not in force on every day",
  ]
}

test "a reference to a paragraph that's been repealed, or hasn't begun, is broken on just those days" {
  expect report("\{ref 2(b)} \{ref 2(a)}\n# 2: Title\n(a) x\n\{from A until B: (b) y}") == [
    "book:1: broken reference: the preamble cites rule 2(b), which is not in force before 2020-01-01",
    "book:1: broken reference: the preamble cites rule 2(b), which is not in force from 2020-02-01 onward",
  ]
  expect report("\{from A until B: \{ref 2(b)}}\n# 2: Title\n\{from A until B: (b) y}") == []
}

test "a reference to a paragraph that its rule never has is still not in the rulebook" {
  expect report("\{ref 2(c)}\n# 2: Title\n(a) See (c).\n# 3:\n(c) x") == [
    "book:1: broken reference: the preamble cites rule 2(c), which is not in the rulebook, on every day",
  ]
}

test "a missing paragraph leaves the reports of its rule's own days as they are" {
  expect report("\{ref 2(b)}\n# 2 from A:\n\{from B: (a) x}\n\{from C: (b) y}") == [
    "book:1: broken reference: the preamble cites rule 2(b), which is not in force before 2020-01-01",
    "book:1: broken reference: the preamble cites rule 2(b), which is empty from 2020-01-01 until 2020-02-01 (31 days)",
    "book:1: broken reference: the preamble cites rule 2(b), which is not in force from 2020-02-01 until 2020-03-01 (29 days)",
  ]
}

test "a heading with the whole number is what's cited, except while a line has its label" {
  expect report("\{ref 2(b)}\n# 2:\n\{from A: (b) x}\n## 2(b) until A: y") == []
  expect report("\{ref 2(b)}\n# 2:\n\{from A until C: (b) x}\n## 2(b) until B:") == [
    "book:1: broken reference: the preamble cites rule 2(b), which is empty before 2020-01-01",
    "book:1: broken reference: the preamble cites rule 2(b), which is not in force from 2020-03-01 onward",
  ]
}

test "a second label needs a heading with the first" {
  expect report("\{ref 2(b)(ii)}\n# 2:\n(b) x\n(ii) y") == [
    "book:1: broken reference: the preamble cites rule 2(b)(ii), which is not in the rulebook, on every day",
  ]
}
