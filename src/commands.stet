// What each command answers. Nothing here reads or prints.
import ./days { Day, day_text }
import ./history as rule_history
import ./passages { PassageId }
import ./problems { Problem, is_faultless, lacks_a_version, misleads }
import ./rulebook { Piece, Rulebook }
import ./two_lists
import ./wording { ink, ink_of }

// `warnings` are for standard error, so that they can't be taken for the rulebook's wording.
pub data Answer { output: Text = "", warnings: List<Text> = [], is_clean: Bool }

pub data UnknownRule { number: Text }

// Whether a passage is in one of the rule's versions. With no rule, the whole book is asked about.
spec fn is_asked_about(book: Rulebook, rule: Str?, id: PassageId) -> Bool {
  number = rule else return true
  book.rules.get(number) is some(ids) and book.passages.is_within(id, ids)
}

spec fn pieces_due(book: Rulebook, rule: Str?, day: Day) -> [Piece] {
  book.pieces.filter(
    piece => is_asked_about(book, rule, piece.passage)
      and book.passages.is_in_force(piece.passage, day)
  )
}

// Whether what's asked about has braces with several versions, and none of them to print.
spec fn has_words_missing(book: Rulebook, rule: Str?, day: Day) -> Bool {
  any ids in book.choices {
    lacks_a_version(book, ids, day) and every id in ids { is_asked_about(book, rule, id) }
  }
}

pub fn show(book: Rulebook, file_name: Str, day: Day, rule: Str?) -> Answer {
  claim succeeds == (rule is not some(number) or book.rules.has(number))
  claim if succeeds { ink(result.output) == ink_of(pieces_due(book, rule, day)) }
  claim if succeeds {
    result.output == with_line_end(wording.lay_out(pieces_due(book, rule, day)))
  }

  // Wording that cites nothing, or that has a rival, is never printed without a warning.
  claim if succeeds and result.warnings.is_empty() {
    every piece in book.pieces {
      if is_asked_about(book, rule, piece.passage) { not misleads(book, piece.passage, day) }
    }
  }

  claim if succeeds and has_words_missing(book, rule, day) { not result.warnings.is_empty() }
  claim if succeeds { result.is_clean == result.warnings.is_empty() }
  claim if succeeds and is_faultless(book) {
    result.is_clean == (rule is not some(number) or book.has_rule_on(number, day))
  }

  tops = if rule is some(number) { versions_of(book, number) } else { [rulebook.whole_book] }
  scope = wording.scope_of(book, tops)
  text = wording.text_on(book, scope, day)
  proof narrows_to_pieces_due(book, rule, tops, day)
  prove every id: PassageId {
    if id < book.passages.all.size and is_asked_about(book, rule, id) {
      book.passages.is_within(id, tops)
    }
  } by {
    rulebook.whole_book_holds_all(book, id)
  }

  var warnings = problems_in(book, tops, scope, day).map(problem => problem.text(file_name))
  if rule is some(number) and not tops.any(top => book.in_force[top].has(day)) {
    warnings.push("rule {number} is not in force on {day_text(day)}")
  }

  Answer { output: with_line_end(text), is_clean: warnings.is_empty(), warnings }
}

fn with_line_end(text: Str) -> Text {
  if text.is_empty() { "" } else { "{text}\n" }
}

pub fn history(book: Rulebook, file_name: Str, rule: Str) -> Answer {
  claim succeeds == book.rules.has(rule)
  claim if succeeds and result.warnings.is_empty() {
    every piece in book.pieces {
      every day: Day {
        if is_asked_about(book, rule, piece.passage) { not misleads(book, piece.passage, day) }
      }
    }
  }

  claim if succeeds and result.warnings.is_empty() {
    every day: Day { not has_words_missing(book, rule, day) }
  }

  claim if succeeds { result.is_clean == result.warnings.is_empty() }
  claim if succeeds and is_faultless(book) { result.is_clean }

  tops = versions_of(book, rule)
  scope = wording.scope_of(book, tops)
  warnings = problems_in(book, tops, scope, none).map(problem => problem.text(file_name))
  Answer {
    output: rule_history.entries(book, scope).map(entry => entry_text(book, entry)).join("\n"),
    is_clean: warnings.is_empty(),
    warnings,
  }
}

// Only the rule's own wording is indented, so that it can't be taken for the lines about it.
fn entry_text(book: Rulebook, entry: rule_history.Entry) -> Text {
  status = if entry.text.is_empty() { "Not in force" } else { "In force" }
  var text = "{status} {entry.period.text()}\n"
  for id in entry.causes {
    notice = book.notices.get(id) else panic("the parser refuses a mark with no notice")
    text.add("- {notice.event_text(entry.period.from)}\n")
  }

  if entry.text.is_empty() { return text }
  for line in entry.text.split('\n') {
    text.add(if line.is_empty() { "\n" } else { "    {line}\n" })
  }

  text
}

pub fn check(book: Rulebook, file_name: Str) -> Answer {
  claim result.is_clean == is_faultless(book)
  claim if result.is_clean {
    every day: Day { not has_words_missing(book, none, day) }
  }

  found = problems.find(book)
  Answer {
    output: found.map(problem => "{problem.text(file_name)}\n").join(""),
    is_clean: found.is_empty(),
  }
}

// Returns the problems with what's inside `tops`, and those that spread to them from a rule around
// them. With no day, it returns those of all days.
fn problems_in(book: Rulebook, tops: [PassageId], scope: wording.Scope, on: Day?) -> List<Problem> {
  proved require every id: PassageId {
    if book.passages.is_within(id, tops) { scope.has_passage.get(id) == true }
  }

  claim every id: PassageId {
    every day: Day {
      if (on is none or on == day)
          and book.passages.is_within(id, tops)
          and misleads(book, id, day) {
        any problem in result { problem.is_on(day) }
      }
    }
  }

  claim every ids in book.choices {
    every day: Day {
      if (on is none or on == day)
          and lacks_a_version(book, ids, day)
          and every id in ids { book.passages.is_within(id, tops) } {
        any problem in result { problem.is_on(day) }
      }
    }
  }

  claim if is_faultless(book) { result.is_empty() }

  prove every outer: PassageId {
    every id: PassageId {
      every day: Day {
        if book.passages.holds(outer, id)
            and book.passages.is_within(id, tops)
            and book.passages.is_in_force(id, day) {
          book.passages.is_within(outer, tops) or any top in tops {
            book.passages.holds(outer, top) and book.passages.is_in_force(top, day)
          }
        }
      }
    }
  } by {
    passages.inside_or_around(book.passages, outer, id, tops, day)
  }

  printed = tops.filter(top => on is not some(day) or book.in_force[top].has(day))
  held = book.passages.by_holder(printed)
  problems.find(book).filter(
    problem => (on is not some(day) or problem.is_on(day))
      and (problem.passages.any(id => scope.has_passage[id]) or problem.spreads_to(book, held))
  )
}

fn versions_of(book: Rulebook, number: Str) -> List<PassageId> {
  book.rules.get(number) else fail UnknownRule { number }
}

// On each day, the entry that `history` has for a rule is what `show` prints for it.
pub proof fn history_agrees_with_show(book: Rulebook, file_name: Str, rule: Str, day: Day) {
  require book.rules.has(rule)
  claim if wording.scope_of(book, book.rules[rule]) returns scope
      and rule_history.entries(book, scope) returns entries
      and show(book, file_name, day, rule) returns answer {
    every entry in entries {
      if entry.period.has(day) { answer.output == with_line_end(entry.text) }
    }
  }
}

// The text is the same after a whole trial as before it, and stays the same through the day that
// a notice was postponed from, as long as no other notice acts in between.
pub proof fn only_notices_change_the_text(
  book: Rulebook,
  file_name: Str,
  rule: Str?,
  one: Day,
  other: Day,
) {
  require every _, notice in book.notices {
    notice.effect.includes(one) == notice.effect.includes(other)
  }

  claim if show(book, file_name, one, rule) returns first
      and show(book, file_name, other, rule) returns second {
    first.output == second.output
  }

  prove every piece in book.pieces {
    book.passages.is_in_force(piece.passage, one) == book.passages.is_in_force(piece.passage, other)
  } by {
    passages.earlier_wording_returns(book.passages, piece.passage, one, other)
  }

  prove identical(pieces_due(book, rule, one), pieces_due(book, rule, other))
}

// A line in the list changes no wording on a day when it leaves its notice's effect alone, as
// suspending, resuming, withdrawing and adopting do on every day before their own.
pub proof fn other_days_change_no_text(one: Rulebook, other: Rulebook, file_name: Str, day: Day) {
  require two_lists.differ_only_on_other_days(one, other, day)
  claim if show(one, file_name, day, none) returns first
      and show(other, file_name, day, none) returns second {
    first.output == second.output
  }

  prove every piece in one.pieces {
    one.passages.is_in_force(piece.passage, day) == other.passages.is_in_force(piece.passage, day)
  } by {
    two_lists.same_passages_in_force(one, other, piece.passage, day)
  }

  filter_same(
    one.pieces,
    piece => is_asked_about(one, none, piece.passage)
      and one.passages.is_in_force(piece.passage, day),
    piece => is_asked_about(other, none, piece.passage)
      and other.passages.is_in_force(piece.passage, day),
  )
  prove identical(pieces_due(one, none, day), pieces_due(other, none, day))
}

proof fn narrows_to_pieces_due(book: Rulebook, rule: Str?, tops: [PassageId], day: Day) {
  require if rule is some(number) {
    book.rules.get(number) is some(ids) and identical(ids[..], tops)
  } else {
    identical(tops, [rulebook.whole_book])
  }

  claim identical(
    book.pieces
      .filter(piece => book.passages.is_within(piece.passage, tops))
      .filter(piece => book.passages.is_in_force(piece.passage, day)),
    pieces_due(book, rule, day),
  )

  prove every piece in book.pieces {
    is_asked_about(book, rule, piece.passage) == book.passages.is_within(piece.passage, tops)
  } by {
    rulebook.whole_book_holds_all(book, piece.passage)
  }

  filter_twice(
    book.pieces,
    piece => book.passages.is_within(piece.passage, tops),
    piece => book.passages.is_in_force(piece.passage, day),
    piece => is_asked_about(book, rule, piece.passage)
      and book.passages.is_in_force(piece.passage, day),
  )
}

proof fn filter_twice(
  pieces: [Piece],
  first: fn(Piece) -> Bool,
  second: fn(Piece) -> Bool,
  both: fn(Piece) -> Bool,
) {
  require every piece in pieces { both(piece) == (first(piece) and second(piece)) }
  claim identical(pieces.filter(first).filter(second), pieces.filter(both))
}
