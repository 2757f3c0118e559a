// A model of a rulebook and its problems, from the README's words. It writes the two files from a
// list of steps, and answers for one day at a time. It shares no code with the commands.
import ./timeline { Change, Line, Timeline, date }

// Every date is in the first days of January 2020. The 1st is before them all, and the last of
// these days is after them all.
pub const day_count = 18

pub type Name = a | b | c | d
pub type Start = Int where 2 <= it <= 7
pub type Shift = Int where 0 <= it <= 2
pub type Number = Int where 1 <= it <= 4
pub type Letter = a | b
pub type Level = Int where 1 <= it <= 3
pub type Wait = Int where 0 <= it <= 4

// A notice is a trial if it has any `trial_days`. Each later line's day is a wait after the last's.
pub data Dating {
  start: Start,
  trial_days: Shift,
  delay: Shift,
  extension: Shift,
  later: List<(Change, Wait)>,
}

pub type Datings = [Dating; 4]
pub type Names = List<Name> where it.size <= 3
pub data Dates { from: Names, until: Names }

// If it has words, they come at its start and after each pair of braces that's directly in it.
pub data Version { dates: Dates, has_words: Bool }

// Each step is one line of the rulebook, but for a pair of versions, which is two.
pub type Step =
  | heading(Level, Number, Version)
  | open(Version)
  | alternative(Version)
  | pair(Version, Version)
  | close
  | reference(Number)
  | lettered_heading(Level, Number, Letter, Version)
  | paragraph(Letter)
  | lettered_reference(Number, Letter, Letter?)

pub fn Letter.label(self) -> Text { "({@name})" }

// Skips a later line that the list would refuse, or that's past the model's days.
fn Dating.timeline(self) -> Timeline {
  var found = Timeline {
    start: @start,
    expiry: if @trial_days > 0 { @start + @trial_days } else { none },
  }

  if @trial_days > 0 and @delay + @extension > 0 {
    found.lines.push(Line { change: :extends, day: @start + @trial_days + @delay + @extension })
  }

  for days_late in 1..=@delay {
    found.lines.push(Line { change: :postpones, day: @start + days_late })
  }

  var reached = @start + @delay - 1
  for (change, wait) in @later {
    line = Line { change, day: reached + wait }
    if line.day >= day_count or not found.allows(line) { continue }
    found.lines.push(line)
    if change != :extends { reached = line.day }
  }

  found
}

fn Dates.text(self) -> Text {
  var text = ""
  if not @from.is_empty() { text.add(" from {@from.map(name => name.name).join(", ")}") }
  if not @until.is_empty() {
    text.add(" until {@until.map(name => name.name).join(", ")}")
  }

  text
}

// A version of a rule or of a passage. `path` has its ancestors and then itself.
pub data Node {
  line: Int,
  group: Text,
  dates: Dates,
  path: List<Int>,
  level: Int = 0,
  has_words: Bool = true,
}

// A reference's number is its `stem` and then its last label, which may be empty.
pub data Citation { stem: Text, label: Text = "" }

pub data Word { text: Text, node: Int, line: Int, cites: Citation? = none }

// These stand around each version in braces. What they print depends on the other versions.
const version_start = "<"
const version_end = ">"

pub data Model {
  timelines: List<Timeline>,
  lines: List<Text> = [],
  nodes: List<Node> = [
    Node { line: 0, group: "book", dates: Dates { from: [], until: [] }, path: [0] },
  ],
  words: List<Word> = [],
  path: List<Int> = [0],
}

fn Model.top(self) -> Int { @path[@path.size - 1] }

fn Model.is_in_braces(self) -> Bool { @nodes[@top()].group.starts_with("braces") }

fn Model.say(edit self, text: Str, cites: Citation? = none) {
  @words.push(Word { text, node: @top(), line: @lines.size, cites })
}

fn Model.begin(edit self, markup: Str, group: Str, version: Version, level: Int = 0) {
  Version { dates, has_words } = version
  word = if has_words { "w{@nodes.size}" } else { "" }
  @lines.push("{markup}{dates.text()}: {word}")
  @path.push(@nodes.size)
  @nodes.push(Node { line: @lines.size, group, dates, path: @path, level, has_words })
  @say(if level > 0 { group } else { version_start })
  if has_words { @say(word) }
}

fn Model.close(edit self) {
  @say(version_end)
  _ = @path.pop()
  has_words = @nodes[@top()].has_words
  @lines.push(if has_words { "} after" } else { "}" })
  if has_words { @say("after") }
}

// Skips a heading that would put a rule inside itself.
fn Model.head(edit self, level: Level, number: Str, version: Version) {
  while @is_in_braces() { @close() }
  outer = @path.filter(id => @nodes[id].level < level)
  if outer.any(id => @nodes[id].group == number) { return }
  @path = outer
  @begin("{"#".repeat(level)} {number}", number, version, level)
}

pub fn Model.cite(edit self, citation: Citation) {
  number = citation.stem + citation.label
  @lines.push("\{ref {number}}")
  @say(number, cites: citation)
}

// Skips a step that the format doesn't allow where it comes.
fn Model.take_step(edit self, step: Step) {
  match step {
    :heading(level, number, version) => @head(level, "{number}", version)
    :lettered_heading(level, number, letter, version) =>
      @head(level, "{number}{letter.label()}", version)
    :alternative(version) if @is_in_braces() and version.dates.text() != "" => {
      group = @nodes[@top()].group
      @say(version_end)
      _ = @path.pop()
      @begin("|", group, version)
    }
    :open(version) | :alternative(version) => if version.dates.text() != "" {
      @begin("\{", "braces {@nodes.size}", version)
    }
    :pair(first, second) => {
      @take_step(:open(first))
      @take_step(:alternative(second))
    }
    :close => if @is_in_braces() { @close() }
    :paragraph(letter) => {
      @lines.push(letter.label())
      @say(letter.label())
    }
    :reference(number) => @cite(Citation { stem: "{number}" })
    :lettered_reference(number, letter, none) =>
      @cite(Citation { stem: "{number}", label: letter.label() })
    :lettered_reference(number, letter, some(inner)) =>
      @cite(Citation { stem: "{number}{letter.label()}", label: inner.label() })
  }
}

pub fn model_of(datings: Datings, steps: [Step]) -> Model {
  var model = Model { timelines: datings.map(dating => dating.timeline()) }
  for step in steps { model.take_step(step) }
  while model.is_in_braces() { model.close() }
  model
}

pub fn Model.book_text(self) -> Text { @lines.join("\n") }

pub fn Model.list_text(self) -> Text {
  Name.all.map(name => @timelines[Int(name)].text(name.name)).join("")
}

fn Model.is_on(self, node: Int, day: Int) -> Bool { @is_on_with(@timelines, node, day) }

fn Model.is_on_with(self, timelines: [Timeline], node: Int, day: Int) -> Bool {
  @nodes[node].path.all(id => {
    dates = @nodes[id].dates
    (dates.from.is_empty() or dates.from.any(name => timelines[Int(name)].has_effect(day)))
      and not dates.until.any(name => timelines[Int(name)].has_effect(day))
  })
}

// Returns the list once for each choice of the notices that lose their stays.
pub fn other_lists(timelines: [Timeline]) -> List<List<Timeline>> {
  last = timelines.last() else return [[]]
  choices = Set.of([last, last.without_stays()])
  other_lists(timelines[..timelines.size - 1]).flat_map(start => choices.map(end => start + [end]))
}

fn Model.members(self, group: Str) -> List<Int> {
  List.filled_by(@nodes.size, id => id).filter(id => @nodes[id].group == group)
}

pub fn Model.members_on(self, group: Str, day: Int) -> List<Int> {
  @members(group).filter(id => @is_on(id, day))
}

fn Model.is_inside(self, node: Int, group: Str) -> Bool {
  @nodes[node].path.any(id => @nodes[id].group == group)
}

fn Model.spell(self, word: Word, day: Int) -> Text {
  if word.text != version_start and word.text != version_end { return word.text }
  present = @members_on(@nodes[word.node].group, day)
  if present.size == 1 { return "" }
  if word.text == version_start {
    return if present.first() == word.node { "\{" } else { "|" }
  }

  if present.last() == word.node { "}" } else { "" }
}

pub fn Model.words_on(self, group: Str, day: Int) -> Text {
  shown = @words.filter(word => @is_on(word.node, day) and @is_inside(word.node, group))
  plain_words(shown.map(word => @spell(word, day)).join(" "))
}

// Leaves one space between words, where each brace is a word.
pub fn plain_words(text: Str) -> Text {
  text.replace("\{", " \{ ").replace("}", " } ").words().list().join(" ")
}

// The days from `first` to `last`, both included, which all have the same answer.
pub data Run<T> { answer: T, first: Int, last: Int }

pub fn Run.dates(self) -> Text {
  length = @last - @first + 1
  match (@first == 1, @last == day_count) {
    (true, true) => "on every day"
    (true, false) => "before {date(@last + 1)}"
    (false, true) => "from {date(@first)} onward"
    (false, false) => "from {date(@first)} until {date(@last + 1)} ({length} day{if length > 1 { "s" } else { "" }})"
  }
}

pub fn runs<T: Equal + Owned>(answer_on: fn(Int) -> T) -> List<Run<T>> {
  var found = List<Run<T>>(), first = 1
  for day in 1..=day_count {
    if day < day_count and answer_on(day + 1) == answer_on(day) { continue }
    found.push(Run { answer: answer_on(day), first, last: day })
    first = day + 1
  }

  found
}

// Whether there are several versions, and none is in force though their parent is.
fn Model.lacks_a_version(self, group: Str, day: Int) -> Bool {
  members = @members(group)
  parents = @nodes[members[0]].path.filter(
    id => members.all(member => member != id and @nodes[member].path.has(id))
  )
  members.size > 1 and @members_on(group, day).is_empty() and parents.all(id => @is_on(id, day))
}

fn Model.has_version_to_come(self, rule: Str, day: Int) -> Bool {
  members = @members(rule)
  for timelines in other_lists(@timelines) {
    for later in day..=day_count {
      if members.any(id => @is_on_with(timelines, id, later)) { return true }
    }
  }

  false
}

// If this day is in a gap, returns the version on each side of it that has one.
fn Model.gap_on(self, group: Str, day: Int) -> (Int?, Int?)? {
  if not @lacks_a_version(group, day) { return none }

  var before: Int? = none, after: Int? = none
  for earlier in 1..day { before = @members_on(group, earlier).last() else before }
  for later in day..=day_count { after = after else @members_on(group, later).first() }
  if not group.starts_with("braces") and (before is none or not @has_version_to_come(group, day)) {
    return none
  }

  (before, after)
}

fn Model.label(self, node: Int) -> Text {
  mark = @nodes[node].dates.text()
  "\"{if mark == "" { "undated" } else { mark.trim() }}\" (line {@nodes[node].line})"
}

fn Model.place(self, node: Int) -> Text {
  rule = @nodes[node].path.last_where(id => @nodes[id].level > 0) else return "the preamble"
  "rule {@nodes[rule].group}"
}

// A problem with some nodes, on the days from `first` to `last`.
pub data Finding { line: Int, first: Int, last: Int, nodes: List<Int>, message: Text }

pub fn Finding.text(self) -> Text { "book:{@line}: {@message}" }

fn Run.finding(self, line: Int, nodes: [Int], message: Str) -> Finding {
  Finding { line, first: @first, last: @last, nodes, message }
}

fn Model.gaps_and_overlaps(self, group: Str) -> List<Finding> {
  one = @members(group)[0]
  subject = if @nodes[one].level > 0 { "rule {group}" } else { "a passage in {@place(one)}" }
  var found = List<Finding>()
  for run in runs(day => @gap_on(group, day)) {
    (before, after) = run.answer else continue
    (sides, nodes): (Text, List<Int>) = match (before, after) {
      (some(a), some(b)) => (", between {@label(a)} and {@label(b)}", [b, a])
      (some(a), none) => (", after {@label(a)}", [a])
      (none, some(b)) => (", ahead of {@label(b)}", [b])
      (none, none) => ("", [one])
    }

    message = "gap: {subject} has no version {run.dates()}{sides}"
    found.push(run.finding(@nodes[nodes[0]].line, nodes, message))
  }

  for run in runs(day => @members_on(group, day)) {
    if run.answer.size < 2 { continue }
    labels = run.answer.map(id => @label(id)).join(", ")
    message = "overlap: {subject} has {run.answer.size} versions {run.dates()}: {labels}"
    found.push(run.finding(@nodes[run.answer[1]].line, run.answer, message))
  }

  found
}

// Says why there's nothing to read under a rule's number, if there isn't.
pub fn Model.absence_on(self, rule: Str, day: Int) -> Text? {
  if @members(rule).is_empty() { return "not in the rulebook," }
  headings = @members_on(rule, day).size
  if headings == 0 { return "not in force" }
  printed = @words_on(rule, day).words().filter(word => not ["\{", "|", "}"].has(word))
  if printed.size == headings { "empty" } else { none }
}

// Only a paragraph has a word that's just a label.
fn Model.has_paragraph_on(self, citation: Citation, day: Int) -> Bool {
  @words.any(
    word => word.text == citation.label
      and @place(word.node) == "rule {citation.stem}"
      and @is_on(word.node, day)
  )
}

// Says why a paragraph is missing, if it is though its rule has something to read.
fn Model.paragraph_absence_on(self, citation: Citation, day: Int) -> Text? {
  if @absence_on(citation.stem, day) is not none or @has_paragraph_on(citation, day) { return none }
  is_ever_there = runs(other => @has_paragraph_on(citation, other)).any(run => run.answer)
  if is_ever_there { "not in force" } else { "not in the rulebook," }
}

fn Model.breaks(self, word: Word, absence_on: fn(Int) -> Text?) -> List<Finding> {
  start = "broken reference: {@place(word.node)} cites rule {word.text}, which is"
  runs(day => if @is_on(word.node, day) { absence_on(day) } else { none }).filter_map(
    run => run.finding(word.line, [word.node], "{start} {try run.answer} {run.dates()}")
  )
}

fn Model.broken_references(self, word: Word) -> List<Finding> {
  citation = word.cites else return []
  if citation.label == "" or not @members(word.text).is_empty() {
    return @breaks(word, day => if @has_paragraph_on(citation, day) {
      none
    } else {
      @absence_on(word.text, day)
    })
  }

  @breaks(word, day => @absence_on(citation.stem, day))
    + @breaks(word, day => @paragraph_absence_on(citation, day))
}

fn Model.is_ever_on(self, node: Int) -> Bool {
  runs(day => @is_on(node, day)).any(run => run.answer)
}

fn Model.is_called_off(self, node: Int) -> Bool {
  from = @nodes[node].dates.from
  not from.is_empty()
    and from.all(
      name => runs(day => @timelines[Int(name)].has_effect(day)).all(run => not run.answer)
    )
}

// Each version has a line to itself, so two findings only have the same line and first day if one
// is of a passage that's never in force. That one has no last day, and comes first.
pub fn Model.findings(self) -> List<Finding> {
  var found = @words.flat_map(word => @broken_references(word))
  for group in Set.of(@nodes.map(node => node.group)) { found.append(@gaps_and_overlaps(group)) }
  for id, node in @nodes {
    if not @is_ever_on(id)
        and @is_ever_on(node.path[node.path.size - 2])
        and not @is_called_off(id) {
      message = "never in force: {@label(id)} in {@place(id)}"
      found.push(Finding { line: node.line, first: 1, last: 0, nodes: [id], message })
    }
  }

  found.sorted_by(finding => (finding.line, finding.first, finding.last))
}

pub fn Finding.is_on(self, day: Int) -> Bool { @first <= day <= @last }

// Whether someone who reads this group on this day has to hear of the finding.
pub fn Model.is_told(self, finding: Finding, group: Str, day: Int) -> Bool {
  if finding.nodes.any(node => @is_inside(node, group)) { return true }

  held = @members(group).filter(id => finding.nodes.any(node => @nodes[id].path.has(node)))
  match finding.message.cut(':').0 {
    "overlap" => finding.is_on(day) and held.any(id => @is_on(id, day))
    "never in force" => not held.is_empty()
    else => false
  }
}

pub fn Model.rules(self) -> Set<Text> {
  Set.of(@nodes.filter(node => node.level > 0).map(node => node.group))
}

fn Model.changes_on(self, node: Int, day: Int) -> Bool {
  @is_on(node, day) != @is_on(node, day - 1)
}

// Returns a line for each of the day's events that a changing passage names, in or around the rule.
pub fn Model.cause_lines(self, rule: Str, day: Int) -> Text {
  var lines = List<Text>()
  for id, node in @nodes {
    if not @is_inside(id, rule) or not @changes_on(id, day) { continue }
    for changed in node.path.reversed().filter(outer => @changes_on(outer, day)) {
      for name in @nodes[changed].dates.from + @nodes[changed].dates.until {
        event = @timelines[Int(name)].event_on(day) else continue
        lines.push_unique("- {name.name} {event}\n")
      }
    }
  }

  lines.join("")
}
