// A model of a rulebook and its problems, from the README's words. It writes the two files from a
// list of steps, and answers for one day at a time. It shares no code with the commands.
import ./timeline { Change, Line, Timeline, date }

// Every date is in the first days of January 2020. The 1st is before them all, and the last of
// these days is after them all.
pub const day_count = 18

pub type Name = a | b | c | d
pub type Start = Int where 2 <= it <= 7
pub type Shift = Int where 0 <= it <= 2
pub type Number = Int where 1 <= it <= 4
pub type Letter = a | b
pub type Level = Int where 1 <= it <= 3
pub type Wait = Int where 0 <= it <= 4

// A notice is a trial if it has any `trial_days`. Each later line's day is a wait after the last's.
pub data Dating {
  start: Start,
  trial_days: Shift,
  delay: Shift,
  extension: Shift,
  later: List<(Change, Wait)>,
}

pub type Datings = [Dating; 4]
pub type Names = List<Name> where it.size <= 3
pub data Dates { from: Names, until: Names }

// If it has words, they come at its start and after each pair of braces that's directly in it.
pub data Version { dates: Dates, has_words: Bool }

// Each step is one line of the rulebook, but for a pair of versions, which is two.
pub type Step =
  | heading(Level, Number, Version)
  | open(Version)
  | alternative(Version)
  | pair(Version, Version)
  | close
  | reference(Number)
  | lettered_heading(Level, Number, Letter, Version)
  | paragraph(Letter)
  | lettered_reference(Number, Letter, Letter?)

pub fn Letter.label(self) -> Text { "({@name})" }

// Skips a later line that the list would refuse, or that's past the model's days.
fn Dating.timeline(self) -> Timeline {
  var found = Timeline {
    start: @start,
    expiry: if @trial_days > 0 { @start + @trial_days } else { none },
  }

  if @trial_days > 0 and @delay + @extension > 0 {
    found.lines.push(Line { change: :extends, day: @start + @trial_days + @delay + @extension })
  }

  for days_late in 1..=@delay {
    found.lines.push(Line { change: :postpones, day: @start + days_late })
  }

  var reached = @start + @delay - 1
  for (change, wait) in @later {
    line = Line { change, day: reached + wait }
    if line.day >= day_count or not found.allows(line) { continue }
    found.lines.push(line)
    if change != :extends { reached = line.day }
  }

  found
}

fn Dates.text(self) -> Text {
  var text = ""
  if not @from.is_empty() { text.add(" from {@from.map(name => name.name).join(", ")}") }
  if not @until.is_empty() {
    text.add(" until {@until.map(name => name.name).join(", ")}")
  }

  text
}

fn Dates.is_undated(self) -> Bool { @from.is_empty() and @until.is_empty() }

// What a node is a version of. Braces are known by the id of their first node.
pub type Group = book | rule(number: Text) | braces(Int)

// A version of a rule or of a passage. `path` has its ancestors and then itself.
pub data Node {
  line: Int,
  group: Group,
  dates: Dates,
  path: List<Int>,
  level: Int = 0,
  has_words: Bool = true,
}

// A reference's number is its `stem` and then its last label, if it has one.
pub data Citation { stem: Text, letter: Letter? = none }

fn Citation.number(self) -> Text { @stem + (@letter.map(letter => letter.label()) else "") }

pub type Saying =
  | plain(Text)
  | heading(number: Text)
  | label(Letter)
  | reference(Citation)
  // These stand around each version in braces. What they print depends on the other versions.
  | version_start
  | version_end

pub data Word { says: Saying, node: Int, line: Int }

pub data Model {
  timelines: List<Timeline>,
  lines: List<Text> = [],
  nodes: List<Node> = [
    Node { line: 0, group: :book, dates: Dates { from: [], until: [] }, path: [0] },
  ],
  words: List<Word> = [],
  path: List<Int> = [0],
}

fn Model.top(self) -> Int { @path[@path.size - 1] }

fn Model.is_in_braces(self) -> Bool { @nodes[@top()].group is :braces(_) }

fn Model.say(edit self, take says: Saying) {
  @words.push(Word { says, node: @top(), line: @lines.size })
}

fn Model.begin(edit self, markup: Str, group: Group, version: Version, level: Int = 0) {
  Version { dates, has_words } = version
  word = if has_words { "w{@nodes.size}" } else { "" }
  @lines.push("{markup}{dates.text()}: {word}")
  @path.push(@nodes.size)
  @nodes.push(Node { line: @lines.size, group, dates, path: @path, level, has_words })
  @say(if group is :rule(number) { :heading(number) } else { :version_start })
  if has_words { @say(:plain(word)) }
}

fn Model.close(edit self) {
  @say(:version_end)
  _ = @path.pop()
  has_words = @nodes[@top()].has_words
  @lines.push(if has_words { "} after" } else { "}" })
  if has_words { @say(:plain("after")) }
}

// Skips a heading that would put a rule inside itself.
fn Model.head(edit self, level: Level, number: Str, version: Version) {
  while @is_in_braces() { @close() }
  outer = @path.filter(id => @nodes[id].level < level)
  if outer.any(id => @nodes[id].group == :rule(number)) { return }
  @path = outer
  @begin("{"#".repeat(level)} {number}", :rule(number), version, level)
}

pub fn Model.cite(edit self, citation: Citation) {
  @lines.push("\{ref {citation.number()}}")
  @say(:reference(citation))
}

// Skips a step that the format doesn't allow where it comes.
fn Model.take_step(edit self, step: Step) {
  match step {
    :heading(level, number, version) => @head(level, "{number}", version)
    :lettered_heading(level, number, letter, version) =>
      @head(level, "{number}{letter.label()}", version)
    :alternative(version) if @is_in_braces() and not version.dates.is_undated() => {
      group = @nodes[@top()].group
      @say(:version_end)
      _ = @path.pop()
      @begin("|", group, version)
    }
    :open(version) | :alternative(version) => if not version.dates.is_undated() {
      @begin("\{", :braces(@nodes.size), version)
    }
    :pair(first, second) => {
      @take_step(:open(first))
      @take_step(:alternative(second))
    }
    :close => if @is_in_braces() { @close() }
    :paragraph(letter) => {
      @lines.push(letter.label())
      @say(:label(letter))
    }
    :reference(number) => @cite(Citation { stem: "{number}" })
    :lettered_reference(number, letter, none) => @cite(Citation { stem: "{number}", letter })
    :lettered_reference(number, letter, some(inner)) =>
      @cite(Citation { stem: "{number}{letter.label()}", letter: inner })
  }
}

pub fn model_of(datings: Datings, steps: [Step]) -> Model {
  var model = Model { timelines: datings.map(dating => dating.timeline()) }
  for step in steps { model.take_step(step) }
  while model.is_in_braces() { model.close() }
  model
}

pub fn Model.book_text(self) -> Text { @lines.join("\n") }

pub fn Model.list_text(self) -> Text {
  Name.all.map(name => @timelines[Int(name)].text(name.name)).join("")
}

fn Model.is_on(self, node: Int, day: Int) -> Bool { @is_on_with(@timelines, node, day) }

fn Model.is_on_with(self, timelines: [Timeline], node: Int, day: Int) -> Bool {
  @nodes[node].path.all(id => {
    dates = @nodes[id].dates
    (dates.from.is_empty() or dates.from.any(name => timelines[Int(name)].has_effect(day)))
      and not dates.until.any(name => timelines[Int(name)].has_effect(day))
  })
}

// Returns the list once for each choice of the notices that lose their stays.
pub fn other_lists(timelines: [Timeline]) -> List<List<Timeline>> {
  last = timelines.last() else return [[]]
  choices = Set.of([last, last.without_stays()])
  other_lists(timelines[..timelines.size - 1]).flat_map(start => choices.map(end => start + [end]))
}

fn Model.members(self, group: Group) -> List<Int> {
  List.filled_by(@nodes.size, id => id).filter(id => @nodes[id].group == group)
}

pub fn Model.members_on(self, group: Group, day: Int) -> List<Int> {
  @members(group).filter(id => @is_on(id, day))
}

fn Model.is_inside(self, node: Int, group: Group) -> Bool {
  @nodes[node].path.any(id => @nodes[id].group == group)
}

fn Model.spell(self, word: Word, day: Int) -> Text {
  match word.says {
    :plain(text) | :heading(text) => text
    :label(letter) => letter.label()
    :reference(citation) => citation.number()
    :version_start | :version_end => {
      present = @members_on(@nodes[word.node].group, day)
      if present.size == 1 { return "" }
      if word.says == :version_start {
        return if present.first() == word.node { "\{" } else { "|" }
      }

      if present.last() == word.node { "}" } else { "" }
    }
  }
}

fn Model.shown_on(self, group: Group, day: Int) -> List<Word> {
  @words.filter(word => @is_on(word.node, day) and @is_inside(word.node, group))
}

pub fn Model.words_on(self, group: Group, day: Int) -> Text {
  plain_words(@shown_on(group, day).map(word => @spell(word, day)).join(" "))
}

// Leaves one space between words, where each brace is a word.
pub fn plain_words(text: Str) -> Text {
  text.replace("\{", " \{ ").replace("}", " } ").words().list().join(" ")
}

// The days from `first` to `last`, both included, which all have the same answer.
pub data Run<T> { answer: T, first: Int, last: Int }

pub fn Run.dates(self) -> Text {
  length = @last - @first + 1
  match (@first == 1, @last == day_count) {
    (true, true) => "on every day"
    (true, false) => "before {date(@last + 1)}"
    (false, true) => "from {date(@first)} onward"
    (false, false) => "from {date(@first)} until {date(@last + 1)} ({length} day{if length > 1 { "s" } else { "" }})"
  }
}

pub fn runs<T: Equal + Owned>(answer_on: fn(Int) -> T) -> List<Run<T>> {
  var found = List<Run<T>>(), first = 1
  for day in 1..=day_count {
    if day < day_count and answer_on(day + 1) == answer_on(day) { continue }
    found.push(Run { answer: answer_on(day), first, last: day })
    first = day + 1
  }

  found
}

// Whether there are several versions, and none is in force though their parent is.
fn Model.lacks_a_version(self, group: Group, day: Int) -> Bool {
  members = @members(group)
  parents = @nodes[members[0]].path.filter(
    id => members.all(member => member != id and @nodes[member].path.has(id))
  )
  members.size > 1 and @members_on(group, day).is_empty() and parents.all(id => @is_on(id, day))
}

fn Model.has_version_to_come(self, group: Group, day: Int) -> Bool {
  members = @members(group)
  for timelines in other_lists(@timelines) {
    for later in day..=day_count {
      if members.any(id => @is_on_with(timelines, id, later)) { return true }
    }
  }

  false
}

// If this day is in a gap, returns the version on each side of it that has one.
fn Model.gap_on(self, group: Group, day: Int) -> (Int?, Int?)? {
  if not @lacks_a_version(group, day) { return none }

  var before: Int? = none, after: Int? = none
  for earlier in 1..day { before = @members_on(group, earlier).last() else before }
  for later in day..=day_count { after = after else @members_on(group, later).first() }
  if group is :rule(_) and (before is none or not @has_version_to_come(group, day)) { return none }

  (before, after)
}

fn Model.version_text(self, node: Int) -> Text {
  Node { dates, line, .. } = @nodes[node]
  "\"{if dates.is_undated() { "undated" } else { dates.text().trim() }}\" (line {line})"
}

// Returns the number of the innermost rule that the node is in, or is a version of.
fn Model.rule_of(self, node: Int) -> Text? {
  for id in reverse @nodes[node].path {
    if @nodes[id].group is :rule(number) { return number }
  }

  none
}

fn Model.place(self, node: Int) -> Text {
  if @rule_of(node) is some(number) { "rule {number}" } else { "the preamble" }
}

pub table Kind     | text: Str {
  gap              | "gap"
  overlap          | "overlap"
  broken_reference | "broken reference"
  never_in_force   | "never in force"
}

// A problem with some nodes, on the days from `first` to `last`.
pub data Finding { kind: Kind, line: Int, first: Int, last: Int, nodes: List<Int>, detail: Text }

pub fn Finding.text(self) -> Text { "book:{@line}: {@kind.text}: {@detail}" }

fn Run.finding(self, kind: Kind, line: Int, nodes: [Int], detail: Str) -> Finding {
  Finding { kind, line, first: @first, last: @last, nodes, detail }
}

fn Model.gaps_and_overlaps(self, group: Group) -> List<Finding> {
  one = @members(group)[0]
  subject = if group is :rule(number) { "rule {number}" } else { "a passage in {@place(one)}" }
  var found = List<Finding>()
  for run in runs(day => @gap_on(group, day)) {
    (before, after) = run.answer else continue
    (sides, nodes): (Text, List<Int>) = match (before, after) {
      (some(a), some(b)) => (", between {@version_text(a)} and {@version_text(b)}", [b, a])
      (some(a), none) => (", after {@version_text(a)}", [a])
      (none, some(b)) => (", ahead of {@version_text(b)}", [b])
      (none, none) => ("", [one])
    }

    detail = "{subject} has no version {run.dates()}{sides}"
    found.push(run.finding(:gap, @nodes[nodes[0]].line, nodes, detail))
  }

  for run in runs(day => @members_on(group, day)) {
    if run.answer.size < 2 { continue }
    versions = run.answer.map(id => @version_text(id)).join(", ")
    detail = "{subject} has {run.answer.size} versions {run.dates()}: {versions}"
    found.push(run.finding(:overlap, @nodes[run.answer[1]].line, run.answer, detail))
  }

  found
}

pub table Absence | text: Str {
  unknown         | "not in the rulebook,"
  not_in_force    | "not in force"
  empty           | "empty"
}

// Says why there's nothing to read under a rule's number, if there isn't.
pub fn Model.absence_on(self, number: Str, day: Int) -> Absence? {
  rule = Group.rule(number)
  if @members(rule).is_empty() { return :unknown }
  headings = @members_on(rule, day).size
  if headings == 0 { return :not_in_force }
  printed = @shown_on(rule, day).count(word => word.says is not :version_start | :version_end)
  if printed == headings { :empty } else { none }
}

fn Model.has_paragraph_on(self, citation: Citation, day: Int) -> Bool {
  letter = citation.letter else return false
  @words.any(
    word => word.says == :label(letter)
      and @rule_of(word.node) == citation.stem
      and @is_on(word.node, day)
  )
}

// Says why a paragraph is missing, if it is though its rule has something to read.
fn Model.paragraph_absence_on(self, citation: Citation, day: Int) -> Absence? {
  if @absence_on(citation.stem, day) is not none or @has_paragraph_on(citation, day) { return none }
  is_ever_there = runs(other => @has_paragraph_on(citation, other)).any(run => run.answer)
  if is_ever_there { :not_in_force } else { :unknown }
}

fn Model.breaks(self, word: Word, number: Str, absence_on: fn(Int) -> Absence?) -> List<Finding> {
  runs(day => if @is_on(word.node, day) { absence_on(day) } else { none }).filter_map(run => {
    absence = try run.answer
    detail = "{@place(word.node)} cites rule {number}, which is {absence.text} {run.dates()}"
    run.finding(:broken_reference, word.line, [word.node], detail)
  })
}

fn Model.broken_references(self, word: Word) -> List<Finding> {
  :reference(citation) = word.says else return []
  number = citation.number()
  if citation.letter is none or not @members(:rule(number)).is_empty() {
    return @breaks(word, number, day => if @has_paragraph_on(citation, day) {
      none
    } else {
      @absence_on(number, day)
    })
  }

  @breaks(word, number, day => @absence_on(citation.stem, day))
    + @breaks(word, number, day => @paragraph_absence_on(citation, day))
}

fn Model.is_ever_on(self, node: Int) -> Bool {
  runs(day => @is_on(node, day)).any(run => run.answer)
}

fn Model.is_called_off(self, node: Int) -> Bool {
  from = @nodes[node].dates.from
  not from.is_empty()
    and from.all(
      name => runs(day => @timelines[Int(name)].has_effect(day)).all(run => not run.answer)
    )
}

// Each version has a line to itself, so two findings only have the same line and first day if one
// is of a passage that's never in force. That one has no last day, and comes first.
pub fn Model.findings(self) -> List<Finding> {
  var found = @words.flat_map(word => @broken_references(word))
  for group in Set.of(@nodes.map(node => node.group)) { found.append(@gaps_and_overlaps(group)) }
  for id, node in @nodes {
    if not @is_ever_on(id)
        and @is_ever_on(node.path[node.path.size - 2])
        and not @is_called_off(id) {
      detail = "{@version_text(id)} in {@place(id)}"
      found.push(Finding {
        kind: :never_in_force,
        line: node.line,
        first: 1,
        last: 0,
        nodes: [id],
        detail,
      })
    }
  }

  found.sorted_by(finding => (finding.line, finding.first, finding.last))
}

pub fn Finding.is_on(self, day: Int) -> Bool { @first <= day <= @last }

// Whether someone who reads this group on this day has to hear of the finding.
pub fn Model.is_told(self, finding: Finding, group: Group, day: Int) -> Bool {
  if finding.nodes.any(node => @is_inside(node, group)) { return true }

  held = @members(group).filter(id => finding.nodes.any(node => @nodes[id].path.has(node)))
  match finding.kind {
    :overlap => finding.is_on(day) and held.any(id => @is_on(id, day))
    :never_in_force => not held.is_empty()
    :gap | :broken_reference => false
  }
}

pub fn Model.rules(self) -> Set<Text> {
  Set.of(@nodes.filter_map(node => if node.group is :rule(number) { number } else { none }))
}

fn Model.changes_on(self, node: Int, day: Int) -> Bool {
  @is_on(node, day) != @is_on(node, day - 1)
}

// Returns a line for each of the day's events that a changing passage names, in or around the rule.
pub fn Model.cause_lines(self, rule: Str, day: Int) -> Text {
  var lines = List<Text>()
  for id, node in @nodes {
    if not @is_inside(id, :rule(rule)) or not @changes_on(id, day) { continue }
    for changed in node.path.reversed().filter(outer => @changes_on(outer, day)) {
      for name in @nodes[changed].dates.from + @nodes[changed].dates.until {
        event = @timelines[Int(name)].event_on(day) else continue
        lines.push_unique("- {name.name} {event}\n")
      }
    }
  }

  lines.join("")
}
