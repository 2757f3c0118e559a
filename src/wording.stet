// The text of a rulebook, or of one of its rules, on a day.
part punctuation

import unicode
import ./days { Day }
import ./passages { PassageId }
import ./rulebook { ChoiceId, Piece, Rulebook }

// The part of a rulebook that a command was asked about.
pub type Scope { pub readonly has_passage: List<Bool>, pub readonly pieces: List<Piece> }
  claim every piece in @pieces {
    piece.passage < @has_passage.size and @has_passage[piece.passage]
  }

// Returns the given passages, with all that's inside them.
pub fn scope_of(book: Rulebook, tops: [PassageId]) -> Scope {
  claim result.has_passage.size == book.passages.all.size
  claim every id in 0..book.passages.all.size {
    result.has_passage[id] == book.passages.is_within(id, tops)
  }

  claim identical(
    result.pieces,
    book.pieces.filter(piece => book.passages.is_within(piece.passage, tops)),
  )

  var has_passage = List.filled(book.passages.all.size, false)
  for at, top in tops {
    invariant every id in 0..has_passage.size {
      has_passage[id] == any done in tops[..at] { done == id }
    }

    has_passage[top] = true
  }

  for id, passage in book.passages.all {
    // A parent comes before its children, so one pass is enough.
    invariant every done in 0..id { has_passage[done] == book.passages.is_within(done, tops) }
    invariant every left in id..has_passage.size {
      has_passage[left] == any top in tops { top == left }
    }

    if passage.parent is some(parent) and has_passage[parent] { has_passage[id] = true }
  }

  Scope { pieces: book.pieces.filter(piece => has_passage[piece.passage]), has_passage }
}

pub fn Scope.passages(self) -> List<PassageId> {
  claim every id in result { id < @has_passage.size }
  claim every id: PassageId { result.has(id) == (@has_passage.get(id) == true) }

  var ids = List<PassageId>()
  for id, is_inside in @has_passage {
    if is_inside { ids.push(id) }
  }

  ids
}

pub spec fn Scope.pieces_on(self, book: Rulebook, day: Day) -> [Piece] {
  @pieces.filter(piece => book.passages.is_in_force(piece.passage, day))
}

// The text has no blank lines at either end, and is empty if nothing is in force.
pub fn text_on(book: Rulebook, scope: Scope, day: Day) -> Text {
  claim result == lay_out(scope.pieces_on(book, day))
  claim ink(result) == ink_of(scope.pieces_on(book, day))

  lay_out(scope.pieces.filter(piece => book.in_force[piece.passage].has(day)))
}

// A text without its whitespace, which is all that laying it out may change.
pub spec fn ink(text: [u8]) -> [u8] { text.filter(byte => not byte.is_space()) }

// What has to be printed for these pieces: each one once and in order, and nothing else.
pub spec fn ink_of(pieces: [Piece]) -> [u8] { ink_of_first(pieces, pieces.size) }

spec fn ink_of_first(pieces: [Piece], count: Int) -> [u8] {
  if not 0 < count <= pieces.size { return [] }
  ink_of_first(pieces, count - 1) + ink_at(pieces, count - 1)
}

spec fn ink_at(pieces: [Piece], at: Int) -> [u8] {
  piece = pieces.get(at) else return []
  match piece.content {
    :words(text) | :heading(text) | :reference(text, _) => ink(text)
    :choice_start(choice) => if version_count(pieces, choice) > 1 { ['{'] } else { [] }
    :version_start(_) => if at > 0 and pieces[at - 1].content is :choice_start(_) {
      []
    } else {
      ['|']
    }
    :choice_end(choice) => if version_count(pieces, choice) > 1 { ['}'] } else { [] }
  }
}

spec fn version_count(pieces: [Piece], choice: ChoiceId) -> Int {
  pieces.count(piece => piece.content == :version_start(choice))
}

// Versions of the same words that are in force together are printed as `{one | other}`, so that
// they can't be read as one wording.
pub fn lay_out(pieces: [Piece]) -> Text {
  claim ink(result) == ink_of(pieces)

  var version_counts = Map<ChoiceId, Int>()
  for at, piece in pieces {
    invariant every choice: ChoiceId {
      (version_counts.get(choice) else 0) == version_count(pieces[..at], choice)
    }

    if piece.content is :version_start(choice) { version_counts.increment(choice) }
  }

  var page = Page {}
  for at, piece in pieces {
    invariant ink(page.text) == ink_of_first(pieces, at)

    match piece.content {
      :words(words) => {
        if page.can_close_up() and starts_with_punctuation(pieces[at..]) { page.drop_space() }
        page.add(words)
      }
      :reference(number, _) => page.add(number)
      :heading(number) => page.add_heading(number)
      :choice_start(choice) => if version_counts.get(choice) is some(count) and count > 1 {
        page.add("\{")
      }
      :version_start(_) => if follows_a_version(pieces, at) { page.add(" | ") }
      :choice_end(choice) => if version_counts.get(choice) is some(count) and count > 1 {
        page.add("}")
      } else if follows_no_words(pieces, at) {
        page.is_at_hole = true
      }
    }
  }

  page.text
}

// Whether the version that starts here comes after another that's in force in the same braces.
fn follows_a_version(pieces: [Piece], at: Size) -> Bool {
  pieces[at - 1].content is not :choice_start(_)
}

// Whether the braces that end here have no version in force, or end with an empty one.
fn follows_no_words(pieces: [Piece], at: Size) -> Bool {
  pieces[at - 1].content is :choice_start(_) | :version_start(_)
}

// Whitespace is held back until more words come, so that absent words leave no trace.
type Page {
  text: Text = "",
  held_breaks: Size = 0,
  held_spaces: Text = "",    // the indent after those breaks, or with none, the space in mid-line
  is_at_hole: Bool = false,  // whether the last thing seen was a passage with no words in force
}
  claim every byte in @held_spaces.bytes { byte.is_space() }

fn Page.add(edit self, text: Str) {
  claim ink(@text) == ink(old @text) + ink(text)

  rest = text.trim_start()
  words = rest.trim_end()
  spec leading = text.bytes[..text.size - rest.size]
  spec trailing = rest.bytes[words.size..]
  prove ink(leading) == [] and ink(trailing) == []
  prove text.bytes == leading + words.bytes + trailing
  @hold(text[..text.size - rest.size])
  if words.is_empty() { return }

  if not @text.is_empty() { @text.add("\n".repeat(@held_breaks)) }
  prove ink(@text) == ink(old @text)
  prove ink(@held_spaces) == []
  @text.add(@held_spaces)
  @text.add(words)
  @held_breaks = 0
  @held_spaces.clear()
  @is_at_hole = false
  @hold(rest[words.size..])
}

// Where two runs of whitespace meet, this keeps the larger break and the last line's indentation.
fn Page.hold(edit self, space: Str) {
  proved require every byte in space.bytes { byte.is_space() }

  if space.is_empty() { return }

  if space.find_last('\n') is some(last_break) {
    @held_breaks = max(@held_breaks, space.count("\n"))
    @held_spaces = space[last_break + 1..]
  } else if @held_breaks == 0 and @held_spaces.is_empty() and not @is_at_opening_hole() {
    @held_spaces = space
  }

  @is_at_hole = false
}

// Whether absent words would have been the first in the text, a bracket or a quotation.
fn Page.is_at_opening_hole(self) -> Bool {
  var text = @text[..]
  @is_at_hole and (text.next_back() is not some(last) or is_on_side(last, :opening))
}

// Punctuation after absent words joins the word before it, unless that's in another paragraph.
fn Page.can_close_up(self) -> Bool {
  @is_at_hole and (@held_breaks == 1 or (@held_breaks == 0 and not @held_spaces.is_empty()))
}

fn Page.drop_space(edit self) {
  @held_breaks = 0
  @held_spaces.clear()
}

fn Page.add_heading(edit self, number: Str) {
  claim ink(@text) == ink(old @text) + ink(number)

  if not @text.is_empty() { @text.add("\n\n") }
  @text.add(number)
  @held_breaks = 0
  @held_spaces = " "
  @is_at_hole = false
}
