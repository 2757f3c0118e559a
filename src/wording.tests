import ./helpers { parsed }

// On the day that these tests ask about, Past has effect and Future doesn't.
const list = "Past effective 2020-01-01\nFuture effective 2030-01-01"

fn printed(text: Str, rule: Str? = none) -> Text {
  book = parsed(text, list)
  tops = if rule is some(number) { book.rules.get(number) else [] } else { [rulebook.whole_book] }
  text_on(book, scope_of(book, tops), days.parse_day("2025-01-01") else panic("that's a date"))
}

test "plain text keeps its lines, indentation and columns" {
  table_text = "  Price  | Tick\n\n\n  <1 €   | #1 \\ 2"
  expect printed("\n{table_text} \n") == table_text
  expect printed(each("", " \n")) == ""
}

test "a backslash makes markup plain" {
  expect printed(`\#1 \{a\} {from Past: \| \\}`) == `#1 {a} | \`
}

test "only the version in force is printed" {
  expect printed(`At most {until Past: 5 | from Past until Future: 10 | from Future: 20} lots.`)
    == "At most 10 lots."
  expect printed(`order{from Past: s}, see Rule {ref 7.2}.`) == "orders, see Rule 7.2."
  expect printed(`a {from Future: b {from Past: c}} d`) == "a d"
}

test "absent words leave no stray space" {
  expect printed(`{from Future: Big} orders {until Past: or quotes}.`) == "orders."
  expect printed(`a ({from Future: b} c {until Past: d}) {until Past: e | from Past:}; f`)
    == "a (c); f"
  expect printed("a\n\{from Future: b}.") == "a."
  expect printed(`a {from Future: b} {from Future: c}, d`) == "a, d"
  expect printed(`at {from Future: least} .5 or {from Past: .25}`) == "at .5 or .25"
}

test "each kind of punctuation closes up around absent words, and only there" {
  closing = each(".", ",", ";", ":", "!", "?", ")", "]")
  opening = each("(", "[")
  expect printed("a \{from Future: b}{closing} {opening}\{from Future: c} d")
    == "a{closing} {opening}d"
  expect printed("a {closing} {opening} \{from Past: d}") == "a {closing} {opening} d"
}

test "absent words don't close up the space after later words or a heading" {
  expect printed(`a {from Future: b}( {from Past: c}`) == "a ( c"
  expect printed("\{from Future: a}\n# 1:(b) c") == "1 (b) c"
  expect printed("a \{from Future: b}\n# 1:...") == "a\n\n1 ..."
}

test "absent lines and paragraphs leave no blank ones" {
  expect printed("a\n  (i) b\n  \{from Future: (ii) c}\n  (iii) d") == "a\n  (i) b\n  (iii) d"
  expect printed("a\n\n\{from Future:\nb\n\nc\n}\n\nd") == "a\n\nd"
  expect printed("a\n\n\{from Past:\nb\n\nc\n}\n\nd") == "a\n\nb\n\nc\n\nd"
  expect printed("a\n\n\{from Future: b} c") == "a\n\nc"
  expect printed("a\n\n\{from Future: b}\nc") == "a\n\nc"
  expect printed("a\n\n\{from Future: b}; c") == "a\n\n; c"
}

test "overlapping versions are all printed, and set apart" {
  expect printed(`At most {until Future: 5 | until Past: 7 | from Past: 10} lots.`)
    == `At most {5 | 10} lots.`
  expect printed(`{from Past: a | until Future: b | from Past: c}`) == `{a | b | c}`
  expect printed(`{from Past: {from Past: a | from Past: b} | from Past: c}`) == `{{a | b} | c}`
}

test "a rule is printed with the rules inside it" {
  book = "Title\n# 1:One\nText\n## 1.1 until Past: Old\n## 1.1 from Past:\nNew\n# 2: Two\n"
  expect printed(book) == "Title\n\n1 One\nText\n\n1.1\nNew\n\n2 Two"
  expect printed(book, "1") == "1 One\nText\n\n1.1\nNew"
  expect printed(book, "1.1") == "1.1\nNew"
  expect printed("# 1 from Future: One\n## 1.1: Inner", "1.1") == ""
}

test "a decimal point isn't closed up to the word before absent words" {
  expect printed(`Level 3 {until Past: 0}.5`) == "Level 3 .5"
  expect printed(`Level 3 {until Past: 0}.{until Past: 5 | from Past: 25}`) == "Level 3 .25"
  expect printed(`# 1: {until Past: 0}.25`) == "1 .25"
}

test "punctuation closes up when a space, a heading or another version comes before the next word" {
  expect printed(`a {from Future: b}." c`) == `a." c`
  expect printed("a \{from Future: b}.\u{a0}c") == "a.\u{a0}c"
  expect printed("\{from Past: a \{from Future: b}.}\n# 1:") == "a.\n\n1"
  expect printed("a \{from Future: b}.\n# 1 from Future:\n# 2:") == "a.\n\n2"
  expect printed(`{from Past: a {from Future: b}. | from Past: c}`) == `{a. | c}`
}

// What can be written, and what's left of it once the markup has been obeyed.
table Token      | written: Str                   | plain: Str {
  letter         | "é"                            | "é"
  digit          | "5"                            | "5"
  point          | "."                            | "."
  comma          | ","                            | ","
  opening        | "("                            | "("
  closing        | ")"                            | ")"
  space          | " "                            | " "
  line_break     | "\n"                           | "\n"
  reference      | `{ref 7}`                      | "7"
  absent         | `{from Future: x}`             | ""
  emptied        | `{until Past: x | from Past:}` | ""
  dated_digit    | `{from Past: 2}`               | "2"
  dated_point    | `{from Past: .}`               | "."
  spaced_absence | ` {from Future: x}`            | " "
  dated_line     | "\{from Past:\n3\n}"           | "\n3"
  absent_line    | "\{from Future:\nx\n}"         | ""
  empty_line     | "\{from Past:\n}"              | ""
}

// Returns each word's letters and digits. An opening bracket starts a word, as a space does.
fn bare_words(text: Str) -> List<Text> {
  text
    .replace("(", " ")
    .replace(")", "")
    .replace(".", "")
    .replace(",", "")
    .words()
    .map(word => Text(word))
}

test "absent words never join two words or numbers, or split one" (tokens: List<Token>) {
  expect bare_words(printed(tokens.map(token => token.written).join("")))
    == bare_words(tokens.map(token => token.plain).join(""))
}

test "a version's words start a line, with their indent, just when they're written on a new one" {
  before = each("", " ", "\n", "\n   ", ` {from Future: x}`, `{from Past:}`)
  opening = each(`{from Past:`, `{until Past: x | from Past:`, `{from Past: {from Past:`)
  (words, plain) = each(("b", "b"), (", b", ", b"), (`{ref 7}`, "7"), (`{from Past: b}`, "b"))
  (space, indent) = each(("\n", ""), (" \t\n\t ", "\t "), ("\n \n  ", "  "))
  closing = "}".repeat(opening.count("\{"))
  expect printed("a{before}{opening}{space}{words}\n {closing}c") == "a\n{indent}{plain}c"
  expect printed("a{opening} \t{words}\n {closing}c") == "a{plain}c"
  expect printed("a {opening}{space}{closing}, c") == "a, c"
}

// What can stand around a word in well-spaced prose, and what can come straight after that.
table Frame       | before: Str | after: Str {
  bare            | ""          | ""
  round           | "("         | ")"
  square          | "["         | "]"
  double_quotes   | "“"         | "”"
  single_quotes   | "‘"         | "’"
  stop            | ""          | "."
  comma           | ""          | ","
  ellipsis        | ""          | "…"
  footnote        | ""          | ".[1]"
  quoted_footnote | "“"         | "”[a]"
  quoted_prefix   | "“"         | "”-based"
  quoted_aside    | "‘"         | "’—if"
  trailing_off    | ""          | "…or"
}

test "a phrase with absent words at either end prints as if they'd never been written" {
  inner = each(Frame.all)
  outer = each(Frame.all)
  absent = each(`{from Future: x}`, `{until Past: x | from Past:} {from Future: y}`)
  start = "a {outer.before}{inner.before}"
  end = "{inner.after}{outer.after} c"
  expect printed("{start}{absent} b {absent}{end}") == "{start}b{end}"
}

test "an apostrophe that starts a word keeps its space, and so does punctuation with no absent words" {
  word = each("’90s", "’tis", `’{from Past: em}`)
  expect printed("the \{from Future: late} {word}") == printed("the {word}")
  expect printed("the \{from Future: late}{word}") == printed("the {word}")
  expect printed(`“ {from Past: a} ” ‘ b ’ … c .[1]`) == "“ a ” ‘ b ’ … c .[1]"
}
