// The text of a rulebook, or of one of its rules, on a day.
import ./days { Day }
import ./passages { PassageId }
import ./rulebook { ChoiceId, Piece, Rulebook }

// The part of a rulebook that a command was asked about.
pub data Scope { has_passage: List<Bool>, pieces: List<Piece> }

// Returns the given passages, with all that's inside them.
pub fn scope_of(book: Rulebook, tops: [PassageId]) -> Scope {
  var has_passage = List.filled(book.passages.all.size, false)
  for top in tops { has_passage[top] = true }
  for id, passage in book.passages.all {
    if passage.parent is some(parent) and has_passage[parent] { has_passage[id] = true }
  }

  Scope { pieces: book.pieces.filter(piece => has_passage[piece.passage]), has_passage }
}

pub fn Scope.passages(self) -> List<PassageId> {
  var ids = List<PassageId>()
  for id, is_inside in @has_passage {
    if is_inside { ids.push(id) }
  }

  ids
}

// The text has no blank lines at either end, and is empty if nothing is in force.
pub fn text_on(book: Rulebook, scope: Scope, day: Day) -> Text {
  lay_out(scope.pieces.filter(piece => book.in_force[piece.passage].has(day)))
}

// Versions of the same words that are in force together are printed as `{one | other}`, so that
// they can't be read as one wording.
fn lay_out(pieces: [Piece]) -> Text {
  var version_counts = Map<ChoiceId, Int>()
  for piece in pieces {
    if piece.content is :version_start(choice) { version_counts.increment(choice) }
  }

  var page = Page {}
  for at, piece in pieces {
    match piece.content {
      :words(words) => page.add(words)
      :reference(number, _) => page.add(number)
      :heading(number) => page.add_heading(number)
      :choice_start(choice) => if version_counts.get(choice) is some(count) and count > 1 {
        page.add("\{")
      }
      :version_start(_) => if pieces[at - 1].content is not :choice_start(_) { page.add(" | ") }
      :choice_end(choice) => if version_counts.get(choice) is some(count) and count > 1 {
        page.add("}")
      } else if pieces[at - 1].content is :choice_start(_) | :version_start(_) {
        page.is_at_hole = true
      }
    }
  }

  page.text
}

// Whitespace is held back until more words come, so that absent words leave no trace.
type Page {
  text: Text = "",
  line_breaks: Size = 0,
  indent: Text = "",         // the blanks that are held back, after any line breaks
  is_at_hole: Bool = false,  // whether the last thing seen was a passage with no words in force
}

const closing_punctuation = ascii_set(".,;:!?)]")
const opening_punctuation = ascii_set("([")

fn Page.add(edit self, text: Str) {
  rest = text.trim_start()
  words = rest.trim_end()
  @hold(text[..text.size - rest.size])
  if words.is_empty() { return }

  if @is_at_hole and closing_punctuation.has(words[0]) { @drop_space() }
  if not @text.is_empty() { @text.add("\n".repeat(@line_breaks)) }
  @text.add(@indent)
  @text.add(words)
  @line_breaks = 0
  @indent.clear()
  @is_at_hole = false
  @hold(rest[words.size..])
}

// Where two runs of whitespace meet, this keeps the larger break and the last line's indentation.
fn Page.hold(edit self, space: Str) {
  if space.is_empty() { return }

  if space.find_last('\n') is some(last_break) {
    @line_breaks = max(@line_breaks, space.count("\n"))
    @indent = space[last_break + 1..]
  } else if @line_breaks == 0 and @indent.is_empty() and not @is_at_opening_hole() {
    @indent = space
  }

  @is_at_hole = false
}

// Whether absent words would have been the first in the text or in a bracket.
fn Page.is_at_opening_hole(self) -> Bool {
  @is_at_hole and (@text.bytes.last() is not some(last) or opening_punctuation.has(last))
}

// Punctuation joins the word before it, unless that's in another paragraph.
fn Page.drop_space(edit self) {
  if @line_breaks > 1 { return }
  @line_breaks = 0
  @indent.clear()
}

fn Page.add_heading(edit self, number: Str) {
  if not @text.is_empty() { @text.add("\n\n") }
  @text.add(number)
  @line_breaks = 0
  @indent = " "
  @is_at_hole = false
}
