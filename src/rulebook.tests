import ./helpers { parsed, refusal_of, usual_list }

test "headings nest by their level, and a repeated number is another version" {
  book = parsed("Title\n# 1: a\n### 1.1 until A: b\n## 1.1 from A: c\n# §2(a):")
  expect book.passages.all.map(passage => passage.parent) == [none, 0, 1, 1, 0]
  expect book.rules == Map.of_pairs([("1", [1]), ("1.1", [2, 3]), ("§2(a)", [4])])
  expect book.places[3] == Place { line: 4, rule: "1.1" }
}

test "braces hold versions, which nest" {
  book = parsed(`x {until A: y | from A: {from B: {ref 9}} } z`)
  expect book.choices == [[1, 2], [3]]
  expect book.pieces.map(piece => (piece.passage, piece.content)) == [
    (0, :words("x ")),
    (0, :choice_start(0)),
    (1, :version_start(0)),
    (1, :words("y")),
    (2, :version_start(0)),
    (2, :choice_start(1)),
    (3, :version_start(1)),
    (3, :reference("9", 1)),
    (2, :choice_end(1)),
    (0, :choice_end(0)),
    (0, :words(" z")),
  ]
}

test "a mark in braces may be wrapped over lines, and takes its notices' final dates" {
  book = parsed("\{ from\nA ,\nB until\nB\n: x}")
  expect book.in_force[1].periods().map(period => period.text())
    == ["from 2020-01-01 until 2020-02-01 (31 days)"]
}

test "wrapped markup has the line where its mark or its reference starts" {
  book = parsed("\{\nfrom\nA:\na |\nuntil A:\n\{ref\n9\n}}")
  expect book.places.map(place => place.line) == [1, 2, 5]
  expect book.pieces.any(piece => piece.content == :reference("9", 6))
}

test "mistakes in the markup are refused where they are" {
  expect refusal_of("a\nb }") == "2:3: this } closes nothing"
  expect refusal_of(`a {from A: b`) == `1:3: this { isn't closed before the end of the file`
  expect refusal_of("\{from A:\n# 1: b}") == `1:1: this { isn't closed before the next heading`
  expect refusal_of(`{form A: b}`) == "1:2: expected 'from' or 'until'"
  expect refusal_of(`{from A: b | c}`) == "1:14: expected 'from' or 'until'"
  expect refusal_of(`{until B from A: b}`) == "1:10: expected ':'"
  expect refusal_of(`{from A,: b}`) == "1:9: expected a notice's name"
  expect refusal_of(`{ref}`) == "1:5: expected a rule's number"
  expect refusal_of(`{ref 1 2}`) == "1:8: expected '}'"
  expect refusal_of("\{ref\n#7}")
    == "2:1: expected a rule's number, but a line that starts with # is a heading"
  expect refusal_of("# 1 Orders") == "1:5: expected ':'"
  expect refusal_of("# 1\nfrom A: x") == "1:4: expected ':'"
  expect refusal_of("# \n1: x") == "1:3: expected a rule's number"
  expect refusal_of("# 1: a\n## 1: b") == "2:1: rule 1 is inside itself"
  expect refusal_of("# 1: a\n## 2: b\n### 1: c") == "3:1: rule 1 is inside itself"
  expect refusal_of("\{from A:\n\{from B: b")
    == `2:1: this { isn't closed before the end of the file`
}

test "a notice with no date is refused, even one that postpones another" {
  expect refusal_of(`{from Z: b}`) == "1:7: the list of notices gives Z no date"
  expect refusal_of("# 1 until A, P: b") == "1:14: the list of notices gives P no date"
}

test "a no-break space in a heading is refused, and hides no date or version" {
  message = "U+00A0 is whitespace, but words here are separated by spaces or tabs"
  expect refusal_of("# 7\u{a0}from\u{a0}B: a") == "1:4: {message}"
  expect refusal_of("# 7 until B: a\n# 7\u{a0} from A: b") == "2:4: {message}"
}

fn all_chars_where(is_wanted: fn(Char) -> Bool) -> List<Char> {
  List.filled_by(0x110000, code => u32(code)).filter_map(code => Char.of(code)).filter(is_wanted)
}

// Returns the text with each of Unicode's whitespace characters put in at each place in turn.
fn with_stray_space(text: Str) -> List<Text> {
  var spaced = List<Text>()
  for space in all_chars_where(c => c.is_space()) {
    for at in 0..=text.size { spaced.push("{text[..at]}{space}{text[at..]}") }
  }

  spaced
}

fn is_one_word(name: Str) -> Bool { not name.chars.any(c => c.is_space()) }

test "no whitespace of any kind gets into a rule's number" {
  for text in with_stray_space("# 7.2 from A: \{until B: \{ref 7.2}}") {
    book = parsed(text) catch _ { continue }
    for piece in book.pieces {
      if piece.content is :heading(number) | :reference(number, _) { expect is_one_word(number) }
    }
  }
}

test "no whitespace of any kind gets into a notice's name" {
  for text in with_stray_space("N1 effective 2020-01-01\nP1 postpones N1 to 2021-01-01") {
    found = notices.parse(text) catch _ { continue }
    for id, notice in found {
      expect is_one_word(id) and notice.postponements.all(move => is_one_word(move.moved_by))
    }
  }
}

test "every notice in a long mark is kept" {
  mark = parsed(`{from A, A, A, B until B, B, B, A: x}`).passages.all[1].mark
  expect mark.text() == "from A, A, A, B until B, B, B, A"
}

const all_markup = "a\n# 1 from A, B: b \{until A: \{ref 7} | from A until B: \\\{ c}\n## 2: d"

// Returns `all_markup` with a new line that starts at each place in turn, and that line's number.
fn with_new_line(start: Str) -> List<(Text, Int)> {
  List.filled_by(
    all_markup.size + 1,
    at => ("{all_markup[..at]}\n{start}{all_markup[at..]}", all_markup[..at].count("\n") + 2),
  )
}

test "a line that starts with # is a heading or is refused, wherever it is" {
  for (text, line) in with_new_line(each("#", "# 9:", "##9 from A:", "## 9 from A:")) {
    book = parsed(text) catch _ { continue }
    expect book.pieces.any(
      piece => piece.content is :heading(_) and book.places[piece.passage].line == line
    )
  }
}

test "any whitespace before a line's # is refused with that line, wherever it is" {
  hash = each("#", "# 9:")
  for space in all_chars_where(c => c != '\n' and "{c}".is_blank()) {
    for (text, line) in with_new_line("{space}{hash}") + with_new_line(" {space}\t{hash}") {
      refusal = refusal_of(text)
      expect refusal.starts_with("{line}:") and refusal.contains("remove the indent")
    }
  }
}

test "any control or format character before a line's # is refused with that line" {
  for c in all_chars_where(c => c != '\n' and unicode.category(c).label is "Cc" | "Cf") {
    for (text, line) in with_new_line("{c}# 9:") + with_new_line(" {c}\u{a0}{c}#") {
      refusal = refusal_of(text)
      expect refusal.starts_with("{line}:") and refusal.contains("remove the indent")
    }
  }
}

// Returns every list of this many words, where A is a notice that the list dates and P isn't.
fn all_phrases(size: Int) -> List<List<Text>> {
  if size == 0 { return [[]] }
  words: List<Text> = ["from", "until", "A", "P", ",", ":"]
  all_phrases(size - 1).flat_map(start => words.map(word => start + [word]))
}

// These are all the marks of five words or fewer.
const short_marks: List<Text> = [
  "from A :", "until A :", "from A , A :", "until A , A :", "from A until A :",
]

fn printed_words(text: Str) -> Text {
  parsed(text).pieces
    .filter_map(piece => if piece.content is :words(words) { words } else { none })
    .join("")
    .trim()
}

// Each word has a line to itself, so that a refusal's line says where the mark starts.
test "a version's words are refused just when they hold a mark, and with its line" {
  for phrase in all_phrases(5) {
    words = phrase.join("\n")
    mark = List
      .filled_by(phrase.size, at => phrase[at..].join(" "))
      .find_where(rest => short_marks.any(short => rest.starts_with(short)))
    expected = if mark is some(at) { "{at + 1}" } else { "accepted" }
    expect (words, refusal_of("\{from B: {words}}").cut(':').0) == (words, expected[..])
    expect printed_words("\{from B: {words.replace(":", `\:`)}}") == words
    expect printed_words("\{from B:}{words}") == words
  }
}

test "a lost bar is refused, whatever comes before it and however its mark is spaced" {
  before = each("", "x ", "500", "x.", "x(", "é\u{a0}", "x #", `x\|`, `{ref 7}`, `{from A: x}`)
  mark = each("from_A:", "until_B_:", "from_A,B_,_A_until_B,_A:", "from_N#1:", "until_(é):")
  spaced = mark.replace("_", each(" ", "\t", " \n ", "\u{a0}"))
  (open, close) = each((`{until A:`, "}"), (`{from A: y | until A: {from B: y | until B:`, "}}"))
  odd_names = notices.parse("{usual_list}N#1 effective 2020-01-01\n(é) effective 2020-01-01")
  expect parse("\n{open}{before}{spaced} z{close}", odd_names) fails scan.ParseError { line: 2, .. }
}

test "a mark is refused straight after any character but a letter" {
  mark = each("from A:", "until\u{a0}B:")
  for c in all_chars_where(c => Int(c) < 0x100 or c is '’' | '”' | '…') {
    before = if c is '{' | '}' | '|' { "\\{c}" } else { "{c}" }
    is_refused = refusal_of("\{from B: x{before}{mark} z}").contains("put a | before this")
    expect (c, is_refused) == (c, not unicode.is_letter(c))
  }
}

test "every mark that can start a version is refused among a version's words" {
  space = each(" ", "\t", "\n", "")
  keyword = each("from", "until")
  for phrase in all_phrases(3) + all_phrases(4) {
    mark = "{keyword} {phrase.join(space)}"
    if refusal_of("\{{mark}: x}") != "accepted" { continue }
    expect (mark, refusal_of("\{from B: x {mark}: y}")) != (mark, "accepted")
  }
}

test "what only looks like a mark is words" {
  words = each(
    "therefrom A: x",
    "fromA: x",
    "From A: x",
    "from A and B: x",
    "from AB: x",
    "from A. Then: x",
    "from\u{a0}9:00",
    "from A",
  )
  expect printed_words("\{from B: {words}}") == words
}

test "a line's opening #s make a heading just when a space or a tab comes next" {
  hashes = each("#", "###")
  advice = `put a space here if this is a heading, or write \# if it isn't`
  for c in all_chars_where(c => c != '#' and (Int(c) < 0x100 or "{c}".is_blank())) {
    expected = if c is ' ' | '\t' { "accepted" } else { "2:{hashes.size + 1}: {advice}" }
    expect (c, refusal_of("a\n{hashes}{c}1: b")) == (c, expected)
  }

  expect refusal_of(hashes) == "1:{hashes.size + 1}: {advice}"
  expect refusal_of("\{from A:\n{hashes}1: b}") == "2:{hashes.size + 1}: {advice}"
}

test "a line with no space after its opening #s is never accepted, wherever it is" {
  for (text, _) in with_new_line(each("#9", "#9:", "##9 from A:")) {
    expect (text, refusal_of(text)) != (text, "accepted")
  }
}
