import ./helpers { parsed }
import ./wording

// Returns the days of a paragraph, once a reference to it is put ahead of the text.
fn days_of(number: Str, text: Str) -> Text {
  found = days_of_cited(parsed("\{ref {number}}\n{text}"))
  found[number].periods().map(period => period.text()).join(", ")
}

test "only the last label comes off, and only if no heading has the whole number" {
  book = parsed("# 5:\n## 5(b) from A:")
  (number, target) = each(
    ("5(a)", Target.paragraph("5")),
    ("5(12)", Target.paragraph("5")),
    ("§9(Zz0)", Target.paragraph("§9")),
    ("5(B)", Target.paragraph("5")),
    ("5(b)", Target.heading_or_paragraph),
    ("5(b)(ii)", Target.paragraph("5(b)")),
    ("5(a)(ii)", Target.paragraph("5(a)")),
  )
  expect target_of(book, number) == target
}

test "a label is one or more ASCII letters or digits in round brackets, after a number" {
  number = each("5", "5()", "5(é)", "5(٣)", "5(a-1)", "5(a", "5a)", "5(a))", "5(a).", "5[a]", "(a)")
  expect target_of(parsed("# 5:"), number) == :rule
}

test "a paragraph is a line that starts with its label, after any indent" {
  wording = each("\n(b) x", "\nx\n(b)", "\n \t\u{a0}\u{200e}(b)x", "\n(b)(i) x", " (b) Title")
  expect days_of("5(b)", "# 5:{wording}") == "on every day"
}

test "a label anywhere else, or another label, isn't that paragraph" {
  line =
    each("See (b).", "(a) See (b).", "(a)(b)", `{ref 6}(b)`, "(B)", "(bb)", "(b", "b)", "(b\n)")
  expect days_of("5(b)", "# 5:\n{line}") == ""
}

test "a paragraph is in its own rule, and in no other" {
  book = "(a)\n# 4:\n(b)\n# 5:\n## 5.1 from A:\n(c)\n## 5.2:\n# 6:\n(d)\n# 5.:\n2(c)"
  expect days_of("5.1(c)", book) == "from 2020-01-01 onward"
  expect days_of(each("5(a)", "5(b)", "5(c)", "5(d)", "5.2(c)", "4(c)"), book) == ""
}

test "an inner rule whose number is a label is a paragraph of the rule around it" {
  book = "# 5:\n## (b) until A: Stops"
  expect days_of("5(b)", book) == "before 2020-01-01"
  expect days_of("(b)(b)", book) == ""
}

test "a heading that's numbered with a label is no paragraph of a rule that it only follows" {
  book = each("# 5:\n# (b): Annex", "# 4:\n## 5:\n# (b): Annex", "# 4:\n## 5:\n## (b): Annex")
  expect days_of("5(b)", book) == ""
}

test "an inner rule's title, and a label that numbers a rule inside it, are its own" {
  book = each("# 5:\n## 5.1: (b) Title", "# 5:\n## 5.1:\n### (b): Stops")
  expect days_of("5.1(b)", book) == "on every day"
  expect days_of("5(b)", book) == ""
}

test "a paragraph has the days of each version that it's in" {
  expect days_of("5(b)", "# 5 until A:\n(b) x\n# 5 from A until B:\n(a) y\n# 5 from B:\n(b) z")
    == "before 2020-01-01, from 2020-02-01 onward"
  expect days_of("5(b)", "# 5:\n\{until T: (b) x}") == "before 2020-01-10, from 2020-02-10 onward"
}

test "dated words ahead of a label keep it from starting the line, on just their days" {
  ahead = each(`{from A: See} `, `{until A: | from A: See }`, `{from A: {from A: x}}`)
  expect days_of("5(b)", "# 5:\n{ahead}(b) x") == "before 2020-01-01"
  expect days_of("5(b)", "# 5:\nSee \{from A: x\n\{from B: y}}(b)")
    == "from 2020-01-01 until 2020-02-01 (31 days)"
}

test "a paragraph can be given a new label, whole or inside its brackets" {
  label = each(
    `{until A: (b) | from A: (bb)}`,
    `({until A: b | from A: bb})`,
    `(b{from A: b})`,
    `({until A: b} {from A: bb})`,
  )
  expect days_of("5(b)", "# 5:\n{label} x") == "before 2020-01-01"
  expect days_of("5(bb)", "# 5:\n{label} x") == "from 2020-01-01 onward"
}

test "each side of an overlap has its paragraph" {
  label = each(`{until B: (b) x | from A: (c) y}`, `({until B: b | from A: c}) x`)
  expect days_of("5(b)", "# 5:\n{label}") == "before 2020-02-01"
  expect days_of("5(c)", "# 5:\n{label}") == "from 2020-01-01 onward"
}

test "overlaps that could spell a vast number of labels are no trouble" {
  letters = `{until B: a | from A: b}`.repeat(60)
  expect days_of("5({"ab".repeat(30)})", "# 5:\n({letters})")
    == "from 2020-01-01 until 2020-02-01 (31 days)"
}

type Dates = until_a | from_a | from_b | until_t
type Token = left | letter | right | label | space | line_break | open(Dates) | bar(Dates) | close

// Skips a bar or a closing brace that's outside braces.
fn markup_of(tokens: [Token]) -> Text {
  var text = "", depth = 0
  for token in tokens {
    if depth == 0 and token is :bar(_) | :close { continue }
    if token is :open(_) { depth += 1 }
    if token is :close { depth -= 1 }
    text.add(match token {
      :left => "("
      :letter => "b"
      :right => ")"
      :label => "(b)"
      :space => " "
      :line_break => "\n"
      :open(dates) => "\{{dates.text()}:"
      :bar(dates) => "|{dates.text()}:"
      :close => "}"
    })
  }

  text + "}".repeat(depth)
}

table Dates.text(self) -> Str {
  :until_a => "until A"
  :from_a  => "from A"
  :from_b  => "from B"
  :until_t => "until T"
}

// The tokens stand around and inside one label, so that they often come close to spelling it.
test "a paragraph is found whenever it's printed, and only where a line could start with it" (
  parts: [List<Token>; 4],
) {
  tokens = parts[0] + [:left] + parts[1] + [:letter] + parts[2] + [:right] + parts[3]
  book = parsed("\{ref 5(b)}\n# 5: Title\n{markup_of(tokens)}")
  found = days_of_cited(book)["5(b)"]
  scope = wording.scope_of(book, book.rules["5"])
  for period in days.steady_periods(book.in_force) {
    text = wording.text_on(book, scope, period.from)
    lines = text.lines()
    if lines.any(line => line.trim().starts_with("(b)")) { expect found.has(period.from) }

    is_overlap = text.has('|')
    if found.has(period.from) and not is_overlap {
      expect List
        .filled_by(lines.size, at => lines[at..].join("").replace(" ", ""))
        .any(rest => rest.starts_with("(b)"))
    }
  }
}
