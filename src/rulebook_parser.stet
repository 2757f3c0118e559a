// Reads the rulebook's markup. It's a part of that module, since nothing else may build a Rulebook.
part of rulebook

pub fn parse(text: Str, notices: Notices) -> Rulebook {
  claim if succeeds { result.notices == notices }

  var parser = Parser.new(text, notices)
  parser.expect_no_indented_heading()
  while not parser.input.is_at_end() { parser.parse_next() }
  parser.expect_all_closed("the end of the file")

  Parser { passages, places, pieces, choices, rules, .. } = take parser
  Rulebook { notices, in_force: passages.days_in_force(), passages, places, pieces, choices, rules }
}

type OpenRule { level: Size, number: Text, passage: PassageId }
type OpenChoice { id: ChoiceId, offset: Size, parent: PassageId }

type Parser {
  input: scan.Scanner,
  lines: scan.LineIndex,
  notices: read Notices,
  current: PassageId = whole_book,
  open_rules: List<OpenRule> = [],
  open_choices: List<OpenChoice> = [],
  passages: Passages,
  places: List<Place>,
  pieces: List<Piece> = [],
  choices: List<List<PassageId>> = [],
  rules: Map<Text, List<PassageId>> = Map(),
}
  claim @current < @passages.all.size and @places.size == @passages.all.size
  claim every choice in @open_choices { choice.parent < @passages.all.size }
  claim every piece in @pieces { piece.passage < @passages.all.size }
  claim every ids in @choices {
    every id in ids { id < @passages.all.size }
  }
  claim every id, passage in @passages.all { (passage.parent is none) == (id == whole_book) }
  claim every passage in @passages.all { passage.mark.is_dated_by(@notices) }
  claim lists_the_headings(@rules, @pieces)
  claim names_innermost_rules(@places, @passages, @rules)
  claim every method { identical(@notices, old @notices) }

fn Parser.new(text: Str, notices: Notices) -> Parser {
  var passages = Passages.new()
  _ = passages.add(Passage { parent: none, mark: Mark {} })
  Parser {
    input: scan.new(text),
    lines: scan.LineIndex.new(text),
    notices,
    passages,
    places: [Place { line: 1, rule: none }],
  }
}

const markup = ascii_set("\{}|#\\")

fn Parser.parse_next(edit self) {
  words = @input.eat_until_one_of(markup)
  start = @input.offset()
  if not @open_choices.is_empty() { @expect_no_mark(start - words.size, start) }
  ends_version = not @open_choices.is_empty() and @input.peek_byte() is some('|' | '}')
  @add_words(if ends_version { words.trim_end() } else { words })

  if @input.eat("\{") {
    @parse_braces(start)
  } else if @input.eat("}") {
    choice = @open_choices.pop() else fail @input.error_at(start, "this } closes nothing")
    @current = choice.parent
    @add(:choice_end(choice.id))
  } else if @input.eat("|") {
    if @open_choices.last() is some(choice) { @parse_version(choice) } else { @add_words("|") }
  } else if @input.eat("#") {
    if @starts_line(start) { @parse_heading(start) } else { @add_words("#") }
  } else if @input.eat("\\") {
    @parse_escape()
  }
}

fn Parser.starts_line(self, offset: Size) -> Bool { offset == 0 or @input.text[offset - 1] == '\n' }

fn Parser.add(edit self, take content: Content) {
  proved require content is not :heading(_)

  @pieces.push(Piece { passage: @current, content })
}

fn Parser.add_heading(edit self, number: Str) {
  proved require @current == @passages.all.size - 1
  proved require every _, ids in @rules { not ids.has(@current) }

  @places[@current].rule = number
  @rules.get_or_insert(number, []).push(@current)
  @pieces.push(Piece { passage: @current, content: :heading(number) })
}

fn Parser.add_words(edit self, words: Str) {
  if not words.is_empty() { @add(:words(words)) }
}

fn Parser.parse_escape(edit self) {
  for symbol in ["\{", "}", "|", "#", ":", "\\"] {
    if @input.eat(symbol) { return @add_words(symbol) }
  }

  @add_words("\\")
}

fn Parser.parse_braces(edit self, start: Size) {
  if @eat_keyword("ref", whitespace) {
    number = @parse_name("a rule's number", whitespace)
    @expect_symbol("}", whitespace)
    return @add(:reference(number, @lines.line_at(start)))
  }

  choice = OpenChoice { id: @choices.size, offset: start, parent: @current }
  @choices.push([])
  @open_choices.push(choice)
  @add(:choice_start(choice.id))
  @parse_version(choice)
}

fn Parser.parse_version(edit self, choice: OpenChoice) {
  @input.skip_while(whitespace)
  start = @input.offset()
  mark = @parse_mark(whitespace)
  if mark == Mark {} { fail @input.error("expected 'from' or 'until'") }
  @expect_symbol(":", whitespace)
  @skip_opening_space()

  @begin_passage(choice.parent, mark, start)
  @choices[choice.id].push(@current)
  @add(:version_start(choice.id))
}

// Words that start a line keep the last line break and their indent.
fn Parser.skip_opening_space(edit self) {
  var ahead = copy @input
  space = ahead.eat_while(whitespace)
  _ = @input.eat(space[..space.find_last('\n') else space.size])
}

// A rule runs up to the next heading that has as many #s, or fewer.
fn Parser.parse_heading(edit self, start: Size) {
  level = 1 + @input.eat_while("#").size
  if @input.peek_byte() is not some(' ' | '\t') {
    fail @input.error(`put a space here if this is a heading, or write \# if it isn't`)
  }

  @expect_all_closed("the next heading")
  number = @parse_name("a rule's number", blanks)
  mark = @parse_mark(blanks)
  @expect_symbol(":", blanks)

  @open_rules.retain(rule => rule.level < level)
  if @open_rules.any(rule => rule.number == number) {
    fail @input.error_at(start, "rule {number} is inside itself")
  }

  parent = @open_rules.last()?.passage else whole_book
  @open_rules.push(OpenRule { level, number, passage: @passages.all.size })
  @begin_passage(parent, mark, start)
  @add_heading(number)
}

fn Parser.begin_passage(edit self, parent: PassageId, take mark: Mark, start: Size) {
  proved require mark.is_dated_by(@notices)

  @current = @passages.add(Passage { parent, mark })
  @places.push(Place { line: @lines.line_at(start), rule: @places[parent].rule })
}

// This looks at the lines by themselves, since markup can skip a line break and its indent.
fn Parser.expect_no_indented_heading(self) {
  var start = 0
  for line in @input.text.split('\n') {
    if line.find('#') is some(at) and at > 0 and line[..at].chars.all(is_indent) {
      fail @input.error_at(
        start + at,
        `remove the indent if this is a heading, or write \# if it isn't`,
      )
    }

    start += line.size + 1
  }
}

fn Parser.expect_all_closed(self, limit: Str) {
  if @open_choices.last() is some(choice) {
    fail @input.error_at(choice.offset, "this \{ isn't closed before {limit}")
  }
}

fn Parser.parse_name(edit self, expected: Str, spaces: AsciiSet) -> Text {
  @input.skip_while(spaces)
  if @input.peek_byte() == '#' and @starts_line(@input.offset()) {
    fail @input.error("expected {expected}, but a line that starts with # is a heading")
  }

  name = eat_name(edit @input)
  if name.is_empty() { fail @input.error("expected {expected}") }
  name
}

fn Parser.eat_keyword(edit self, keyword: Str, spaces: AsciiSet) -> Bool {
  @input.skip_while(spaces)
  var ahead = @input
  if eat_name(edit ahead) != keyword { return false }
  @input = ahead
  true
}

fn Parser.expect_symbol(edit self, symbol: Str, spaces: AsciiSet) {
  @input.skip_while(spaces)
  if not @input.eat(symbol) { fail @input.error("expected '{symbol}'") }
}
