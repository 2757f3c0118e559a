// Compares each command with the model in book_model.tests, on generated rulebooks.
import ./book_model {
  Citation, Dates, Datings, Group, Letter, Model, Step, Version, day_count, model_of, other_lists,
  plain_words, runs,
}
import ./helpers { parsed }
import ./timeline { date }

fn day_number(day: Int) -> Day { days.parse_day(date(day)) else panic("that's a date") }

fn Model.book(self) -> Rulebook { parsed(@book_text(), @list_text()) }

fn expect_shown(model: Model, book: Rulebook, rule: Str?) {
  group: Group = if rule is some(number) { :rule(number) } else { :book }
  findings = model.findings()
  for day in 1..=day_count {
    var warnings = findings
      .filter(finding => finding.is_on(day) and model.is_told(finding, group, day))
      .map(finding => finding.text())
    if rule is some(number) and model.members_on(group, day).is_empty() {
      warnings.push("rule {number} is not in force on {date(day)}")
    }

    answer = show(book, "book", day_number(day), rule)
    expect plain_words(answer.output) == model.words_on(group, day)
    expect answer.warnings == warnings and answer.is_clean == warnings.is_empty()
  }
}

test "show has just the model's words and warnings for each day" (
  datings: Datings,
  steps: List<Step>,
) {
  model = model_of(datings, steps)
  book = model.book()
  expect_shown(model, book, none)
  for rule in model.rules() { expect_shown(model, book, rule) }
}

fn expect_checked(model: Model) {
  findings = model.findings()
  expect check(model.book(), "book") == Answer {
    output: findings.map(finding => "{finding.text()}\n").join(""),
    is_clean: findings.is_empty(),
  }
}

test "check prints just the model's problems, word for word and in order" (
  datings: Datings,
  steps: List<Step>,
) {
  expect_checked(model_of(datings, steps))
}

// Left to chance, a reference seldom names a paragraph that's there.
test "check prints just the model's problems when each rule's paragraphs are cited" (
  datings: Datings,
  steps: List<Step>,
) {
  var model = model_of(datings, steps)
  for rule in model.rules() {
    for letter in Letter.all { model.cite(Citation { stem: rule, letter }) }
  }

  expect_checked(model)
}

// Left to chance, a rule seldom has a version that's stayed after another has ended.
const replacements: List<Dates> = [
  Dates { from: [:b], until: [] },
  Dates { from: [:b], until: [:c] },
  Dates { from: [:b, :c], until: [:c, :d] },
]

fn with_replaced_rule(datings: Datings, steps: [Step], replacement: Dates) -> Model {
  versions = [Dates { from: [], until: [:a] }, replacement]
  last: List<Step> = versions.map(dates => :heading(2, 1, Version { dates, has_words: true }))
  model_of(datings, steps + last)
}

test "check prints just the model's problems when a rule is replaced" (
  datings: Datings,
  steps: List<Step>,
) {
  for dates in replacements { expect_checked(with_replaced_rule(datings, steps, dates)) }
}

// This goes by what's printed with fewer lines in the list, and not by the model's idea of a gap.
test "show warns of a gap on each day when a stay takes a replaced rule away" (datings: Datings) {
  for dates in replacements {
    model = with_replaced_rule(datings, [], dates)
    book = model.book()
    others = other_lists(model.timelines).map(timelines => Model { ..model, timelines }.book())
    for day in 1..=day_count {
      answer = show(book, "book", day_number(day), none)
      if answer.output == ""
          and others.any(other => show(other, "book", day_number(day), none).output != "") {
        expect answer.warnings.any(warning => warning.contains("gap: rule 1 has no version"))
      }
    }
  }
}

test "history prints what show does on each day, with the model's causes" (
  datings: Datings,
  steps: List<Step>,
) {
  model = model_of(datings, steps)
  book = model.book()
  for rule in model.rules() {
    var entries = List<Text>()
    for run in runs(day => show(book, "book", day_number(day), rule).output) {
      causes = model.cause_lines(rule, run.first)
      expect causes.is_empty() == (run.first == 1)

      status = if model.members_on(:rule(rule), run.first).is_empty() {
        "Not in force"
      } else {
        "In force"
      }

      lines = run.answer.lines().map(line => if line == "" { "\n" } else { "    {line}\n" })
      entries.push("{status} {run.dates()}\n{causes}{lines.join("")}")
    }

    expect history(book, "book", rule).output == entries.join("\n")
  }
}

test "history warns of just the model's problems with its rule" (
  datings: Datings,
  steps: List<Step>,
) {
  model = model_of(datings, steps)
  book = model.book()
  for rule in model.rules() {
    warnings = model.findings()
      .filter(
        finding => runs(day => model.is_told(finding, :rule(rule), day)).any(run => run.answer)
      )
      .map(finding => finding.text())
    answer = history(book, "book", rule)
    expect answer.warnings == warnings and answer.is_clean == warnings.is_empty()
  }
}

// Whether rule 1's text has a line (b) that isn't under the heading of an inner rule. Only a
// heading comes after a blank line, and each version in an overlap is given a line of its own.
fn prints_own_paragraph(text: Str) -> Bool {
  text.split_text("\n\n").any(rule => {
    lines = rule.replace("\{", "\n").replace("|", "\n")
    rule.words().first() == "1" and lines.lines().any(line => line.trim().starts_with("(b)"))
  })
}

// This goes by what's printed, and not by the model's idea of a paragraph.
test "show warns of a reference to a paragraph just when its rule prints no line with that label" (
  datings: Datings,
  own: List<Step>,
  inner: List<Step>,
) {
  version = Version { dates: Dates { from: [], until: [] }, has_words: false }
  first: List<Step> = [:lettered_reference(1, :b, none), :heading(1, 1, version)]
  book = model_of(datings, first + own + [:heading(2, 2, version)] + inner).book()
  if book.rules.has("1(b)") { return }
  for day in 1..=day_count {
    warnings = show(book, "book", day_number(day), none).warnings
    expect warnings.any(warning => warning.starts_with("book:1: broken reference"))
      != prints_own_paragraph(show(book, "book", day_number(day), "1").output)
  }
}

test "a heading with the whole number is warned of just when neither it nor the paragraph has words" (
  datings: Datings,
  paragraph: Dates,
  heading: Version,
  steps: List<Step>,
) {
  first: List<Step> = [
    :lettered_reference(1, :b, none),
    :heading(1, 1, Version { dates: Dates { from: [], until: [] }, has_words: false }),
    :open(Version { dates: paragraph, has_words: true }),
    :paragraph(:b),
    :lettered_heading(2, 1, :b, heading),
  ]
  model = model_of(datings, first + steps)
  book = model.book()
  for day in 1..=day_count {
    warnings = show(book, "book", day_number(day), none).warnings
    expect warnings.any(warning => warning.starts_with("book:1: broken reference"))
      == (model.absence_on("1(b)", day) is not none
        and not prints_own_paragraph(show(book, "book", day_number(day), "1").output))
  }
}

test "the last line that acts on a notice changes no wording before its day" (
  datings: Datings,
  steps: List<Step>,
) {
  model = model_of(datings, steps)
  book = model.book()
  for at in 0..model.timelines.size {
    var without = copy model
    line = without.timelines[at].lines.pop() else continue
    if line.change is :postpones | :extends { continue }
    earlier_book = without.book()
    for day in 1..line.day {
      expect show(book, "book", day_number(day), none).output
        == show(earlier_book, "book", day_number(day), none).output
    }
  }
}

// main drops byte-order marks, but the two commands have to agree on any text. `lines` would drop
// it.
test "history keeps a byte-order mark in a rule's number, as show does" {
  book = parsed("# \u{feff}1: a")
  expect show(book, "book", 0, "\u{feff}1").output == "\u{feff}1 a\n"
  expect history(book, "book", "\u{feff}1").output == "In force on every day\n    \u{feff}1 a\n"
}
