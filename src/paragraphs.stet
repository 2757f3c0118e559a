// Which references are to lettered paragraphs, and the days on which those are in force.
import unicode
import ./days { Days }
import ./rulebook { Rulebook }
import ./syntax { is_indent }

// What a reference points at. That depends on whether its number ends with a label, as 5.1(b) does.
pub type Target =
  // It has no label, so it needs the rule with that number.
  | rule
  // It has a label, and no heading has the whole number. It needs both the rule before its last
  // label, and that rule's paragraph.
  | paragraph(rule: Str)
  // It has a label, but a heading has the whole number. It needs that heading's rule, except on the
  // days when the paragraph stands in for it.
  | heading_or_paragraph

pub fn target_of(book: Rulebook, number: Str) -> Target {
  claim (result is :rule) == not ends_with_label(number)
  claim (result is :heading_or_paragraph) == (ends_with_label(number) and book.rules.has(number))
  claim every at in 1..number.size {
    if result is :paragraph(rule) and is_label_from(number, at) { rule.bytes == number.bytes[..at] }
  }

  at = label_start(number) else return :rule
  if book.rules.has(number) { :heading_or_paragraph } else { :paragraph(number[..at]) }
}

pub spec fn ends_with_label(number: Str) -> Bool {
  any at in 1..number.size { is_label_from(number, at) }
}

// Whether the rest of the number is one or more ASCII letters or digits in round brackets.
spec fn is_label_from(number: Str, at: Int) -> Bool {
  0 <= at < number.size - 2
    and number[at] == '('
    and number[number.size - 1] == ')'
    and every i in at + 1..number.size - 1 { number[i] is 'a'..='z' | 'A'..='Z' | '0'..='9' }
}

// Returns where the label is, if the number ends with one.
fn label_start(number: Str) -> Size? {
  claim if result is some(start) { 0 < start < number.size }
  claim every start in 1..number.size { (result == start) == is_label_from(number, start) }

  at = try number.find_last('(')
  inside = try number[at + 1..].strip_suffix(")")
  if at == 0 or inside.is_empty() { return none }
  if inside.bytes.all(byte => byte.is_letter() or byte.is_digit()) { at } else { none }
}

// Returns the days of each paragraph that's cited, by the number that cites it. That includes one
// whose whole number a heading has.
pub fn days_of_cited(book: Rulebook) -> Map<Text, Days> {
  claim every piece in book.pieces {
    if piece.content is :reference(number, _) { result.has(number) == ends_with_label(number) }
  }

  var found = Map<Text, Days>(), labels = List<Text>()
  for at, piece in book.pieces {
    invariant every known, _ in found { ends_with_label(known) }
    invariant every done in book.pieces[..at] {
      if done.content is :reference(cited, _) and ends_with_label(cited) { found.has(cited) }
    }

    :reference(number, _) = piece.content else continue
    start = label_start(number) else continue
    if found.has(number) { continue }
    found[number] = days.no_days()
    labels.push(number[start..])
  }

  if found.is_empty() { return found }

  var reader = Reader { labels: labels.sorted(), found }
  reader.read_book(book)
  take reader.found
}

// What the current line has so far, less its indent, with the days on which it has that. A line
// that can no longer start with a cited label is left out.
type Openings = Map<Text, Days>

// The openings on each side of some braces that are being read. `after` has what's left by the
// versions so far, and by the days that have none.
type ChoiceOpenings { before: Openings, after: Openings }

// Reads the wording of all days at once, since dated words can move a label or be a part of one.
type Reader {
  labels: List<Text>,  // sorted
  found: Map<Text, Days>,
  openings: Openings = Map(),
  rule: Text? = none,  // the one whose own wording is being read
}
  claim every method {
    every number: Text { @found.has(number) == (old @found).has(number) }
  }

fn Reader.read_book(edit self, book: Rulebook) {
  var open_choices = List<ChoiceOpenings>()
  for piece in book.pieces {
    in_force = book.in_force[piece.passage]
    match piece.content {
      :words(text) | :reference(text, _) => @read_text(text, in_force)
      :heading(number) => {
        parent = book.passages.all[piece.passage].parent else panic("the whole book is no rule")

        // Its number starts a line of the rule just around it. Its own wording starts at the title.
        @rule = book.places[parent].rule
        @read_text("\n{number}", in_force)
        @openings = Map.of_pairs([("", in_force)])
        @rule = number
      }
      :choice_start(choice) => {
        filled = days.union_of(book.choices[choice].map(id => book.in_force[id]))
        after = only_on(@openings, in_force.difference(filled))
        open_choices.push(ChoiceOpenings { before: replace(edit @openings, Map()), after })
      }
      :version_start(_) => {
        edit choice = open_choices.last() else panic("a version is inside braces")
        add_all(edit choice.after, @openings)
        @openings = only_on(choice.before, in_force)
      }
      :choice_end(_) => {
        choice = open_choices.pop() else panic("the parser pairs the braces")
        add_all(edit @openings, choice.after)
      }
    }
  }
}

// Whitespace beside braces doesn't break a label, since it may not be printed if words are absent.
fn Reader.read_text(edit self, text: Str, in_force: Days) {
  words = text.trim_end()
  for at, line in words.split('\n').list() {
    if at > 0 { @openings = Map.of_pairs([("", in_force)]) }
    @read_on_line(line.trim_start())
  }

  if text[words.size..].has('\n') { add_days(edit @openings, "", in_force) }
}

fn Reader.read_on_line(edit self, words: Str) {
  before = replace(edit @openings, Map())
  for opening, when in before {
    line = if opening.is_empty() { without_indent(words) } else { "{opening}{words}" }
    if line.find(')') is some(end) {
      @add_paragraph(line[..end + 1], when)
    } else if @could_be_cited(line) {
      add_days(edit @openings, line, when)
    }
  }
}

fn Reader.add_paragraph(edit self, label: Str, when: Days) {
  if not @could_be_cited(label) { return }
  rule = @rule else return
  edit known = @found.get("{rule}{label}") else return
  known = known.union(when)
}

// Whether a cited label starts with this. Overlapping versions could spell too many to keep all.
fn Reader.could_be_cited(self, opening: Str) -> Bool {
  @labels.get(@labels.partition_point(label => label < opening)) is some(next)
    and next.starts_with(opening)
}

fn without_indent(line: Str) -> Text {
  for (at, c) in unicode.char_indices(line) {
    if not is_indent(c) { return line[at..] }
  }

  ""
}

fn only_on(openings: Openings, allowed: Days) -> Openings {
  var kept: Openings = Map()
  for opening, when in openings { add_days(edit kept, opening, when.intersection(allowed)) }

  kept
}

fn add_all(edit openings: Openings, more: Openings) {
  for opening, when in more { add_days(edit openings, opening, when) }
}

fn add_days(edit openings: Openings, opening: Str, when: Days) {
  if when.is_empty() { return }
  edit known = openings.get_or_insert(opening, days.no_days())
  known = known.union(when)
}
