// The days on which each reference points at nothing.
part of problems

// Why a reference points at nothing.
table Absence  | text: Str {
  unknown      | "not in the rulebook,"
  not_in_force | "not in force"
  empty        | "empty"
}

// The days of all that a reference can point at, by number. They're found once for the whole book.
type TargetDays {
  rules: Map<Text, Days>,        // when each rule is in force
  empty_rules: Map<Text, Days>,  // when it's empty, which most rules never are
  paragraphs: Map<Text, Days>,   // when each paragraph that's cited is in force
}

spec fn TargetDays.are_those_of(self, book: Rulebook) -> Bool {
  (every number: Text { @rules.has(number) == book.rules.has(number) })
    and (every number: Text {
      every day: Day {
        (@rules.get(number) is some(set) and set.includes(day)) == book.has_rule_on(number, day)
          and (@empty_rules.get(number) is some(set) and set.includes(day))
            == book.is_empty_on(number, day)
      }
    })
    and every number: Text {
      @paragraphs.get(number) == paragraphs.days_of_cited(book).get(number)
    }
}

fn broken_references(book: Rulebook) -> List<Problem> {
  claim every problem in result { is_true_break(book, problem) }
  claim tells_of_every_break(book, result)

  known = TargetDays {
    rules: book.days_of_rules(),
    empty_rules: book.empty_days_of_rules(),
    paragraphs: paragraphs.days_of_cited(book),
  }

  var found = List<Problem>()
  for at, piece in book.pieces {
    invariant every i in 0..at { tells_of_break(book, found, book.pieces[i]) }

    if piece.content is :reference(_, _) { found.append(breaks_of(book, known, piece)) }
  }

  found
}

fn breaks_of(book: Rulebook, known: TargetDays, piece: Piece) -> List<Problem> {
  proved require book.pieces.has(piece) and known.are_those_of(book)
  claim every problem in result { is_true_break(book, problem) }
  claim tells_of_break(book, result, piece)

  :reference(number, _) = piece.content else panic("only a reference can be broken")
  citing = book.in_force[piece.passage]
  match target_of(book, number) {
    :rule => rule_breaks(book, known, piece, number, citing)
    :paragraph(rule) => rule_breaks(book, known, piece, rule, citing)
      + paragraph_breaks(book, known, piece, rule, known.paragraphs[number])
    :heading_or_paragraph =>
      rule_breaks(book, known, piece, number, citing.difference(known.paragraphs[number]))
  }
}

// Reports the days when the reference needs this rule, and it's missing or empty.
fn rule_breaks(
  book: Rulebook,
  known: TargetDays,
  piece: Piece,
  rule: Str,
  needed: Days,
) -> List<Problem> {
  proved require book.pieces.has(piece) and known.are_those_of(book)
  proved require piece.content is :reference(number, _) and rule == rule_needed_by(book, number)
  proved require every day: Day {
    if needed.includes(day) and has_nothing_on(book, rule, day) { is_broken(book, piece, day) }
  }

  claim every problem in result { is_true_break(book, problem) }
  claim every day: Day {
    if needed.includes(day) and has_nothing_on(book, rule, day) {
      tells_of_break_on(book, result, piece, day)
    }
  }

  in_force = known.rules.get(rule) else return break_reports(book, piece, :unknown, needed)
  missing = break_reports(book, piece, :not_in_force, needed.difference(in_force))
  empty = known.empty_rules.get(rule) else return missing
  missing + break_reports(book, piece, :empty, needed.intersection(empty))
}

// Reports the days when the rule has something in it, but not the paragraph.
fn paragraph_breaks(
  book: Rulebook,
  known: TargetDays,
  piece: Piece,
  rule: Str,
  present: Days,
) -> List<Problem> {
  proved require book.pieces.has(piece) and known.are_those_of(book)
  proved require piece.content is :reference(number, _)
    and target_of(book, number) == :paragraph(rule)
    and known.paragraphs.get(number) == present

  claim every problem in result { is_true_break(book, problem) }
  claim every day: Day {
    if is_broken(book, piece, day) and not has_nothing_on(book, rule, day) {
      tells_of_break_on(book, result, piece, day)
    }
  }

  in_force = known.rules.get(rule) else return []
  var missing = book.in_force[piece.passage].difference(present).intersection(in_force)
  if known.empty_rules.get(rule) is some(empty) { missing = missing.difference(empty) }
  break_reports(book, piece, if present.is_empty() { :unknown } else { :not_in_force }, missing)
}

fn break_reports(book: Rulebook, piece: Piece, absence: Absence, broken: Days) -> List<Problem> {
  proved require book.pieces.has(piece)
  proved require piece.content is :reference(cited, _) and every day: Day {
    if broken.includes(day) {
      is_broken(book, piece, day) and absence_on(book, cited, day) == absence
    }
  }

  claim every problem in result { is_true_break(book, problem) }
  claim every day: Day {
    if broken.includes(day) { tells_of_break_on(book, result, piece, day) }
  }

  :reference(number, line) = piece.content else panic("only a reference can be broken")
  broken.periods().map(period => Problem {
    kind: :broken_reference,
    line,
    period,
    passages: [piece.passage],
    detail: broken_text(book, piece.passage, number, absence, period),
  })
}

fn broken_text(
  book: Rulebook,
  citing: PassageId,
  number: Str,
  absence: Absence,
  period: Period,
) -> Text {
  "{where_is(book, citing)} cites rule {number}, which is {absence.text} {period.text()}"
}
