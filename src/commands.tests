// Compares each command with a model that asks about one day at a time, on generated rulebooks.
import ./notices

// Every date is in the first days of January 2020. The 1st is before them all, and the last of
// these days is after them all.
const day_count = 18

type Name = a | b | c | d
type Start = Int where 2 <= it <= 7
type Shift = Int where 0 <= it <= 2
type Number = Int where 1 <= it <= 4
type Level = Int where 1 <= it <= 3

// A notice is a trial if it has any `trial_days`.
type Dating { start: Start, trial_days: Shift, delay: Shift, extension: Shift }
type Datings = [Dating; 4]
type Names = List<Name> where it.size <= 2
type Dates { from: Names, until: Names }

// Each step is one line of the rulebook.
type Step =
  | heading(Level, Number, Dates)
  | open(Dates)
  | alternative(Dates)
  | close
  | reference(Number)

fn date(day: Int) -> Text { "2020-01-{day.zero_pad(2)}" }

fn Dating.expiry(self) -> Int { @start + @delay + @trial_days + @extension }

fn Dating.has_effect(self, day: Int) -> Bool {
  day >= @start + @delay and (@trial_days == 0 or day < @expiry())
}

fn list_text(datings: Datings) -> Text {
  var text = ""
  for name in Name.all {
    dating = datings[Int(name)]
    if dating.trial_days == 0 {
      text.add("{name.name} effective {date(dating.start)}\n")
    } else {
      text.add(
        "{name.name} trial {date(dating.start)} until {date(dating.start + dating.trial_days)}\n"
      )
      if dating.delay + dating.extension > 0 {
        text.add("x extends {name.name} until {date(dating.expiry())}\n")
      }
    }

    for days_late in 1..=dating.delay {
      text.add("p postpones {name.name} to {date(dating.start + days_late)}\n")
    }
  }

  text
}

fn Dates.text(self) -> Text {
  var text = ""
  if not @from.is_empty() { text.add(" from {@from.map(name => name.name).join(", ")}") }
  if not @until.is_empty() {
    text.add(" until {@until.map(name => name.name).join(", ")}")
  }

  text
}

// A version of a rule or of a passage. `path` has its ancestors and then itself.
type Node { line: Int, group: Text, dates: Dates, path: List<Int>, level: Int = 0 }
type Word { text: Text, node: Int, line: Int, cites: Text? = none }

// These stand around each version in braces. What they print depends on the other versions.
const version_start = "<"
const version_end = ">"

type Model {
  datings: Datings,
  lines: List<Text> = [],
  nodes: List<Node> = [
    Node { line: 0, group: "book", dates: Dates { from: [], until: [] }, path: [0] },
  ],
  words: List<Word> = [],
  path: List<Int> = [0],
}

fn Model.top(self) -> Int { @path[@path.size - 1] }

fn Model.is_in_braces(self) -> Bool { @nodes[@top()].group.starts_with("braces") }

fn Model.say(edit self, text: Str, cites: Text? = none) {
  @words.push(Word { text, node: @top(), line: @lines.size, cites })
}

fn Model.begin(edit self, markup: Str, group: Str, dates: Dates, level: Int = 0) {
  word = "w{@nodes.size}"
  @lines.push("{markup}{dates.text()}: {word}")
  @path.push(@nodes.size)
  @nodes.push(Node { line: @lines.size, group, dates, path: @path, level })
  @say(if level > 0 { group } else { version_start })
  @say(word)
}

fn Model.close(edit self) {
  @lines.push("} after")
  @say(version_end)
  _ = @path.pop()
  @say("after")
}

// Skips a step that the format doesn't allow where it comes.
fn Model.take_step(edit self, step: Step) {
  match step {
    :heading(level, number, dates) => {
      while @is_in_braces() { @close() }
      outer = @path.filter(id => @nodes[id].level < level)
      if outer.any(id => @nodes[id].group == "{number}") { return }
      @path = outer
      @begin("{"#".repeat(level)} {number}", "{number}", dates, level)
    }
    :alternative(dates) if @is_in_braces() and dates.text() != "" => {
      group = @nodes[@top()].group
      @say(version_end)
      _ = @path.pop()
      @begin("|", group, dates)
    }
    :open(dates) | :alternative(dates) => if dates.text() != "" {
      @begin("\{", "braces {@nodes.size}", dates)
    }
    :close => if @is_in_braces() { @close() }
    :reference(number) => {
      @lines.push("\{ref {number}}")
      @say("{number}", cites: "{number}")
    }
  }
}

fn model_of(datings: Datings, steps: [Step]) -> Model {
  var model = Model { datings }
  for step in steps { model.take_step(step) }
  while model.is_in_braces() { model.close() }
  model
}

fn Model.book(self) -> Rulebook {
  rulebook.parse(@lines.join("\n"), notices.parse(list_text(@datings)))
}

fn Model.is_on(self, node: Int, day: Int) -> Bool {
  @nodes[node].path.all(id => {
    dates = @nodes[id].dates
    (dates.from.is_empty() or dates.from.any(name => @datings[Int(name)].has_effect(day)))
      and not dates.until.any(name => @datings[Int(name)].has_effect(day))
  })
}

fn Model.members(self, group: Str) -> List<Int> {
  List.filled_by(@nodes.size, id => id).filter(id => @nodes[id].group == group)
}

fn Model.members_on(self, group: Str, day: Int) -> List<Int> {
  @members(group).filter(id => @is_on(id, day))
}

fn Model.is_inside(self, node: Int, group: Str) -> Bool {
  @nodes[node].path.any(id => @nodes[id].group == group)
}

fn Model.spell(self, word: Word, day: Int) -> Text {
  if word.text != version_start and word.text != version_end { return word.text }
  present = @members_on(@nodes[word.node].group, day)
  if present.size == 1 { return "" }
  if word.text == version_start {
    return if present.first() == word.node { "\{" } else { "|" }
  }

  if present.last() == word.node { "}" } else { "" }
}

fn Model.words_on(self, group: Str, day: Int) -> Text {
  shown = @words.filter(word => @is_on(word.node, day) and @is_inside(word.node, group))
  plain_words(shown.map(word => @spell(word, day)).join(" "))
}

// Leaves one space between words, where each brace is a word.
fn plain_words(text: Str) -> Text {
  text.replace("\{", " \{ ").replace("}", " } ").words().list().join(" ")
}

// Asks about each day, and returns each run of days with the same answer, and its dates in words.
fn runs(answer_on: fn(Int) -> Text) -> List<(Text, Text)> {
  var found = List<(Text, Text)>(), first = 1
  for day in 1..=day_count {
    if day < day_count and answer_on(day + 1) == answer_on(day) { continue }
    found.push(
      (
        answer_on(day),
        match (first == 1, day == day_count) {
          (true, true) => "on every day"
          (true, false) => "before {date(day + 1)}"
          (false, true) => "from {date(first)} onward"
          (false, false) => "from {date(first)} until {date(day + 1)}"
        },
      )
    )
    first = day + 1
  }

  found
}

// Returns how the report of a gap or an overlap begins, and for an overlap, its versions.
fn Model.trouble_on(self, group: Str, day: Int) -> Text {
  members = @members(group)
  present = @members_on(group, day)
  if present.size > 1 { return "book:{@nodes[present[1]].line}: overlap:;{present}" }

  parents = @nodes[members[0]].path.filter(
    id => members.all(member => member != id and @nodes[member].path.has(id))
  )
  if present.size == 1 or not parents.all(id => @is_on(id, day)) { return "" }
  if not List
      .filled_by(day, earlier => earlier)
      .any(earlier => not @members_on(group, earlier).is_empty()) {
    return ""
  }

  for later in day..=day_count {
    if @members_on(group, later).first() is some(next) { return "book:{@nodes[next].line}: gap:" }
  }

  ""
}

// Returns the start of each problem's line, and its dates.
fn Model.problems(self) -> List<(Text, Text)> {
  var found = List<(Text, Text)>()
  for group in Set.of(@nodes.map(node => node.group)) {
    if @members(group).size > 1 { found.append(runs(day => @trouble_on(group, day))) }
  }

  for word in @words {
    target = word.cites else continue
    found.append(runs(day => {
      is_broken = @is_on(word.node, day) and @members_on(target, day).is_empty()
      if is_broken { "book:{word.line}: broken reference:" } else { "" }
    }))
  }

  every_day = List.filled_by(day_count, i => i + 1)
  for id in 1..@nodes.size {
    path = @nodes[id].path
    if not every_day.any(day => @is_on(id, day))
        and every_day.any(day => @is_on(path[path.size - 2], day)) {
      found.push(("book:{@nodes[id].line}: never in force:", ""))
    }
  }

  found.filter(((start, _)) => start != "")
}

test "show prints just the words that the model has in force" (
  datings: Datings,
  steps: List<Step>,
) {
  model = model_of(datings, steps)
  book = model.book()
  for day in 1..=day_count {
    number = days.parse_day(date(day)) else panic("that's a date")
    expect plain_words(show(book, "book", number, none).output) == model.words_on("book", day)
    for rule, _ in book.rules {
      expect plain_words(show(book, "book", number, rule).output) == model.words_on(rule, day)
    }
  }
}

test "check reports just the model's problems, with their dates" (
  datings: Datings,
  steps: List<Step>,
) {
  model = model_of(datings, steps)
  answer = check(model.book(), "book")
  var lines: List<Text> = answer.output.lines().map(line => Text(line))
  expect answer.is_clean == lines.is_empty()
  for (start, dates) in model.problems() {
    at = lines.find_where(line => line.starts_with(start.cut(';').0) and line.contains(dates))
      else panic("{start} {dates} is missing from:\n{answer.output}")
    _ = lines.remove(at)
  }

  expect lines == []
}

test "history has what show prints on each day" (datings: Datings, steps: List<Step>) {
  book = model_of(datings, steps).book()
  for rule, _ in book.rules {
    expected = runs(
      day => show(book, "book", days.parse_day(date(day)) else panic("that's a date"), rule).output
    )
    entries = rule_history.entries(book, wording.scope_of(book, versions_of(book, rule)))
    expect entries.size == expected.size
    for at, (text, dates) in expected {
      expect entries[at].text == text.trim_end() and entries[at].period.text().starts_with(dates)
      expect entries[at].causes.is_empty() == (at == 0)
    }
  }
}
