// Which punctuation closes up the space that absent words leave beside it.
part of wording

// Opening punctuation joins the word after it, and closing punctuation joins the word before it.
type Side = opening | closing

// Closing punctuation may really be the start of a word, as in .5 or ’90s. To tell, we read on from
// it, and each thing that's printed is one of these clues.
type Clue =
  | word        // It runs on into a letter, a digit or a reference.
  | boundary    // It has ended, so a word after this is another one, as in .[1] or ”-based.
  | apostrophe  // It starts a word just if one comes straight after this.
  | nothing     // Read on.

data Punctuation { side: Side, clue: Clue }

table punctuation_of(c: Char) -> Punctuation? {
  '.' or ',' or ';' or ':' => Punctuation { side: :closing, clue: :nothing }
  '!' or '?' or ')' or ']' => Punctuation { side: :closing, clue: :nothing }
  '”' or '…'               => Punctuation { side: :closing, clue: :boundary }
  '’'                      => Punctuation { side: :closing, clue: :apostrophe }
  '(' or '“' or '‘'        => Punctuation { side: :opening, clue: :nothing }
  '['                      => Punctuation { side: :opening, clue: :boundary }
  else                     => none
}

fn is_on_side(c: Char, side: Side) -> Bool { punctuation_of(c)?.side == side }

// Whether the pieces start with closing punctuation that isn't the start of a word.
fn starts_with_punctuation(pieces: [Piece]) -> Bool {
  :words(words) = pieces[0].content else return false
  if words.chars.first() is not some(first) or not is_on_side(first, :closing) { return false }

  var clues = Clues { pieces, at: 0, rest: words }
  loop {
    match clues.next() {
      :word => return false
      :boundary => return true
      :apostrophe => return clues.next() != :word
      :nothing => {}
    }
  }
}

// Reads on through what's printed, across braces. `rest` is what's left of the piece at `at`.
type Clues { pieces: [Piece], at: Size, rest: Str }

fn Clues.next(edit self) -> Clue {
  loop {
    if @rest.next_char() is some(c) { return clue_of(c) }

    @at += 1
    piece = @pieces.get(@at) else return :boundary
    match piece.content {
      :words(words) => @rest = words
      :reference(_, _) => return :word
      :heading(_) => return :boundary
      :version_start(_) => if follows_a_version(@pieces, @at) { return :boundary }
      :choice_start(_) | :choice_end(_) => {}
    }
  }
}

fn clue_of(c: Char) -> Clue {
  if punctuation_of(c) is some(punctuation) { return punctuation.clue }
  if c.is_space() { return :boundary }
  if unicode.is_letter(c) or unicode.is_digit(c) { :word } else { :nothing }
}
