// The grammar of a mark: `from` and some names, or `until` and some names, or both in that order.
// The names are those of notices that the list dates, with commas between them.
//
// It's read in two ways, which differ on purpose. `parse_mark` reads a mark where one belongs, in a
// heading or at the start of a version. `starts_with_mark` looks for one among a version's words.
// - Spaces: `parse_mark` takes only the ASCII ones that its caller allows. `starts_with_mark` takes
//   any whitespace, so that a no-break space can't hide a lost bar.
// - The end of a name: for `parse_mark` it's ASCII whitespace or one of `: , | { } \`, and other
//   whitespace is refused. For `starts_with_mark` it's any whitespace, a comma or a colon.
// - A mistake: `parse_mark` refuses it. `starts_with_mark` says no, since most text that starts
//   like a mark is words.
//
// So `starts_with_mark` has to find every mark that `parse_mark` accepts, and finds a few more.
part of rulebook

// `spaces` is what may come between words, since a heading's mark has to stay on its line.
fn Parser.parse_mark(edit self, spaces: AsciiSet) -> Mark {
  claim if succeeds { result.is_dated_by(@notices) }

  var mark = Mark {}
  if @eat_keyword("from", spaces) { mark.began_by = @parse_notices(spaces) }
  if @eat_keyword("until", spaces) { mark.ended_by = @parse_notices(spaces) }
  mark
}

fn Parser.parse_notices(edit self, spaces: AsciiSet) -> List<NamedNotice> {
  claim if succeeds {
    every named in result { named.is_dated_by(@notices) }
  }

  var found = List<NamedNotice>()
  loop {
    id = @parse_name("a notice's name", spaces)
    notice = @notices.get(id)
      else fail @input.error_at(@input.offset() - id.size, "the list of notices gives {id} no date")
    found.push(NamedNotice { notice: id, effect: notice.effect })
    @input.skip_while(spaces)
    if not @input.eat(",") { return found }
  }
}

// A mark that starts among a version's words has probably lost its bar.
fn Parser.expect_no_mark(self, start: Size, end: Size) {
  text = @input.text
  for at in start..end {
    if text[at] is not 'f' | 'u' or not starts_with_mark(text[at..], @notices) { continue }

    // The end of a longer word, such as "therefrom", is no keyword.
    var before = text[..at]
    if before.next_back() is some(c) and unicode.is_letter(c) { continue }
    fail @input.error_at(
      at,
      `put a | before this if it starts a version, or write \: if it's words`,
    )
  }
}

// Whether a mark and its colon come first.
fn starts_with_mark(text: Str, notices: Notices) -> Bool {
  var input = scan.new(text)
  for keyword in ["from", "until"] {
    if not input.eat(keyword) { continue }
    if not (eat_any_spaces(edit input) and eat_dated_names(edit input, notices)) { return false }
    if input.eat(":") { return true }
  }

  false
}

fn eat_dated_names(edit input: scan.Scanner, notices: Notices) -> Bool {
  while notices.has(input.eat_chars_while(c => not c.is_space() and c is not ',' | ':')) {
    _ = eat_any_spaces(edit input)
    if not input.eat(",") { return true }
    _ = eat_any_spaces(edit input)
  }

  false
}

fn eat_any_spaces(edit input: scan.Scanner) -> Bool {
  not input.eat_chars_while(c => c.is_space()).is_empty()
}
