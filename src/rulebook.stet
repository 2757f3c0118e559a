// The rulebook's markup, read into a flat list of pieces that each belong to a passage.
import scan
import ./days { Days }
import ./notices { Notices, blanks, eat_name }
import ./passages { Mark, Marks, Passage, PassageId, Passages }

// A choice is one pair of braces, which holds one version of some words or several.
pub type ChoiceId = Size

pub type Content =
  | words(Text)
  | heading(number: Text)
  | reference(number: Text, line: Int)
  | choice_start(ChoiceId)
  | version_start(ChoiceId)
  | choice_end(ChoiceId)

// A piece is printed on the days when its passage is in force.
pub data Piece { passage: PassageId, content: Content }

// Where a passage begins, and the innermost rule that it's in or is a version of.
pub data Place { line: Int, rule: Text? }

pub data Rulebook {
  notices: Notices,
  passages: Passages,
  in_force: List<Days>,  // for each passage
  places: List<Place>,   // for each passage
  pieces: List<Piece>,
  choices: List<List<PassageId>>,     // each choice's versions
  rules: Map<Text, List<PassageId>>,  // each rule number's versions
}

// The passage that holds all the others, and is always in force.
pub const whole_book: PassageId = 0

pub fn parse(text: Str, notices: Notices) -> Rulebook {
  var parser = Parser { input: scan.new(text), lines: scan.LineIndex.new(text), notices }
  _ = parser.passages.add(Passage { parent: none, marks: Marks {} })
  parser.places.push(Place { line: 1, rule: none })
  while not parser.input.is_at_end() { parser.parse_next() }
  parser.expect_all_closed("the end of the file")

  Parser { passages, places, pieces, choices, rules, .. } = take parser
  Rulebook { notices, in_force: passages.days_in_force(), passages, places, pieces, choices, rules }
}

type OpenRule { level: Size, number: Text, passage: PassageId }
type OpenChoice { id: ChoiceId, offset: Size, parent: PassageId }

type Parser {
  input: scan.Scanner,
  lines: scan.LineIndex,
  notices: read Notices,
  current: PassageId = whole_book,
  open_rules: List<OpenRule> = [],
  open_choices: List<OpenChoice> = [],
  passages: Passages = Passages.new(),
  places: List<Place> = [],
  pieces: List<Piece> = [],
  choices: List<List<PassageId>> = [],
  rules: Map<Text, List<PassageId>> = Map(),
}

const markup = ascii_set("\{}|#\\")
const whitespace = ascii_set(" \t\r\n")

fn Parser.parse_next(edit self) {
  words = @input.eat_until_one_of(markup)
  start = @input.offset()
  ends_version = not @open_choices.is_empty() and @input.peek_byte() is some('|' | '}')
  @add_words(if ends_version { words.trim_end() } else { words })

  if @input.eat("\{") {
    @parse_braces(start)
  } else if @input.eat("}") {
    choice = @open_choices.pop() else fail @input.error_at(start, "this } closes nothing")
    @current = choice.parent
    @add(:choice_end(choice.id))
  } else if @input.eat("|") {
    if @open_choices.last() is some(choice) { @parse_version(choice) } else { @add_words("|") }
  } else if @input.eat("#") {
    if start == 0 or @input.text[start - 1] == '\n' {
      @parse_heading(start)
    } else {
      @add_words("#")
    }
  } else if @input.eat("\\") {
    @parse_escape()
  }
}

fn Parser.add(edit self, take content: Content) {
  @pieces.push(Piece { passage: @current, content })
}

fn Parser.add_words(edit self, words: Str) {
  if not words.is_empty() { @add(:words(words)) }
}

fn Parser.parse_escape(edit self) {
  for symbol in ["\{", "}", "|", "#", "\\"] {
    if @input.eat(symbol) { return @add_words(symbol) }
  }

  @add_words("\\")
}

fn Parser.parse_braces(edit self, start: Size) {
  if @eat_keyword("ref", whitespace) {
    number = @parse_name("a rule's number", whitespace)
    @expect_symbol("}", whitespace)
    return @add(:reference(number, @lines.line_at(start)))
  }

  choice = OpenChoice { id: @choices.size, offset: start, parent: @current }
  @choices.push([])
  @open_choices.push(choice)
  @add(:choice_start(choice.id))
  @parse_version(choice)
}

fn Parser.parse_version(edit self, choice: OpenChoice) {
  @input.skip_while(whitespace)
  start = @input.offset()
  marks = @parse_marks(whitespace)
  if marks == Marks {} { fail @input.error("expected 'from' or 'until'") }
  @expect_symbol(":", whitespace)
  @input.skip_while(whitespace)

  @begin_passage(choice.parent, marks, start)
  @choices[choice.id].push(@current)
  @add(:version_start(choice.id))
}

// A rule runs up to the next heading that has as many #s, or fewer.
fn Parser.parse_heading(edit self, start: Size) {
  @expect_all_closed("the next heading")
  level = 1 + @input.eat_while("#").size
  number = @parse_name("a rule's number", blanks)
  marks = @parse_marks(blanks)
  @expect_symbol(":", blanks)

  @open_rules.retain(rule => rule.level < level)
  if @open_rules.any(rule => rule.number == number) {
    fail @input.error_at(start, "rule {number} is inside itself")
  }

  parent = @open_rules.last()?.passage else whole_book
  @open_rules.push(OpenRule { level, number, passage: @passages.all.size })
  @begin_passage(parent, marks, start)
  @rules.get_or_insert(number, []).push(@current)
  @add(:heading(number))
}

fn Parser.begin_passage(edit self, parent: PassageId, take marks: Marks, start: Size) {
  @current = @passages.add(Passage { parent, marks })
  @places.push(Place { line: @lines.line_at(start), rule: @open_rules.last()?.number })
}

fn Parser.expect_all_closed(self, limit: Str) {
  if @open_choices.last() is some(choice) {
    fail @input.error_at(choice.offset, "this \{ isn't closed before {limit}")
  }
}

// `spaces` is what may come between words, since a heading's marks have to stay on its line.
fn Parser.parse_marks(edit self, spaces: AsciiSet) -> Marks {
  var marks = Marks {}
  if @eat_keyword("from", spaces) { marks.began_by = @parse_notices(spaces) }
  if @eat_keyword("until", spaces) { marks.ended_by = @parse_notices(spaces) }
  marks
}

fn Parser.parse_notices(edit self, spaces: AsciiSet) -> List<Mark> {
  var found = List<Mark>()
  loop {
    id = @parse_name("a notice's name", spaces)
    notice = @notices.get(id)
      else fail @input.error_at(@input.offset() - id.size, "the list of notices gives {id} no date")
    found.push(Mark { notice: id, period: notice.period })
    @input.skip_while(spaces)
    if not @input.eat(",") { return found }
  }
}

fn Parser.parse_name(edit self, expected: Str, spaces: AsciiSet) -> Text {
  @input.skip_while(spaces)
  name = eat_name(edit @input)
  if name.is_empty() { fail @input.error("expected {expected}") }
  name
}

fn Parser.eat_keyword(edit self, keyword: Str, spaces: AsciiSet) -> Bool {
  @input.skip_while(spaces)
  var ahead = @input
  if eat_name(edit ahead) != keyword { return false }
  @input = ahead
  true
}

fn Parser.expect_symbol(edit self, symbol: Str, spaces: AsciiSet) {
  @input.skip_while(spaces)
  if not @input.eat(symbol) { fail @input.error("expected '{symbol}'") }
}
