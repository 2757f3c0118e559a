// The spaces, indents and names that the list of notices and the rulebook are written with.
import scan
import unicode

// What may separate two words of markup: `blanks` where it has to stay on its line, and
// `whitespace` where it may be wrapped.
pub const blanks = ascii_set(" \t")
pub const whitespace = ascii_set(" \t\r\n")

// Someone who reads a line may not see these, so a `#` or a label after them seems to start it.
pub fn is_indent(c: Char) -> Bool { c.is_space() or unicode.category(c) is :control | :format }

const name_enders = ascii_set(" \t\r\n:,|\{}\\")

// Reads a notice's name or a rule's number, which is empty if none comes next.
pub fn eat_name(edit input: scan.Scanner) -> Text {
  input.skip_while(blanks)
  start = input.offset()
  name = input.eat_until_one_of(name_enders)

  // A no-break space looks like the end of the name, so it can't pass as a part of it.
  for (at, c) in unicode.char_indices(name) {
    if c.is_space() {
      code = Int(c).hex(4).upper_ascii()
      fail input.error_at(
        start + at,
        "U+{code} is whitespace, but words here are separated by spaces or tabs",
      )
    }
  }

  name
}
