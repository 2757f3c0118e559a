// What's wrong with a rulebook, and on which days.
import ./days { Day, Days, Period }
import ./passages { PassageId }
import ./rulebook { Piece, Rulebook }
import ./versions

table Kind         | label: Str {
  gap              | "gap"
  overlap          | "overlap"
  broken_reference | "broken reference"
  never_in_force   | "never in force"
}

pub type Problem {
  kind: Kind,
  line: Int,
  pub readonly period: Period?,  // none for a passage that's never in force
  pub readonly passages: List<PassageId>,
  detail: Text,
}

pub fn Problem.text(self, file_name: Str) -> Text {
  "{file_name}:{@line}: {@kind.label}: {@detail}"
}

pub fn Problem.is_on(self, day: Day) -> Bool { @period is some(period) and period.has(day) }

pub fn find(book: Rulebook) -> List<Problem> {
  claim every problem in result {
    if problem.kind == :broken_reference { is_true_break(book, problem) }
  }

  claim tells_of_every_break(book, result)

  // They come in the order of their lines, and then of their first days.
  claim every i in 1..result.size { comes_in_order(result[i - 1], result[i]) }

  var found = broken_references(book) + never_in_force(book)
  for number, ids in book.rules { found.append(among_versions(book, "rule {number}", ids)) }
  for ids in book.choices {
    found.append(among_versions(book, "a passage in {where_is(book, ids[0])}", ids))
  }

  found.sort_by(problem => (problem.line, problem.period?.from else days.first_day))
  found
}

spec fn comes_in_order(one: Problem, next: Problem) -> Bool {
  one.line < next.line
    or (one.line == next.line
      and (one.period is not some(period)
        or period.from <= (next.period?.from else days.first_day)))
}

fn among_versions(book: Rulebook, subject: Str, ids: [PassageId]) -> List<Problem> {
  claim every problem in result { problem.kind is :gap | :overlap }

  // A lone passage that a trial suspends isn't between versions.
  if ids.size < 2 { return [] }

  var found = List<Problem>()
  in_force = ids.map(id => book.in_force[id])
  for period in versions.gaps(in_force, book.in_force[shared_parent(book, ids)]).periods() {
    (before, after) = neighbors(book, ids, period)
    sides = "{label(book, before)} and {label(book, after)}"
    found.push(Problem {
      kind: :gap,
      line: book.places[after].line,
      period,
      passages: [before, after],
      detail: "{subject} has no version {period.text()}, between {sides}",
    })
  }

  for overlap in versions.overlaps(in_force) {
    together = overlap.positions.map(at => ids[at])
    labels = together.map(id => label(book, id)).join(", ")
    found.push(Problem {
      kind: :overlap,
      line: book.places[together[1]].line,
      period: overlap.period,
      detail: "{subject} has {together.size} versions {overlap.period.text()}: {labels}",
      passages: together,
    })
  }

  found
}

// A rule's versions can have different parents, as when it moves to another chapter.
fn shared_parent(book: Rulebook, ids: [PassageId]) -> PassageId {
  var ancestor = ids[0]
  for id in ids[1..] {
    ancestor = book.passages.common_ancestor(ancestor, id) else panic("the whole book holds both")
  }

  ancestor
}

// Returns the version that stopped last before a gap, and the one that starts first after it.
fn neighbors(book: Rulebook, ids: [PassageId], gap: Period) -> (PassageId, PassageId) {
  ended = ids.filter_map(id => (try book.in_force[id].last_change(gap.from), id))
  coming = ids.filter_map(id => (try book.in_force[id].next_change(gap.from), id))
  (_, before) = ended.max() else panic("a gap has a version before it")
  (_, after) = coming.min() else panic("a gap has a version after it")
  (before, after)
}

// Whether the piece is a reference that's in force, to a rule that isn't.
pub spec fn is_broken(book: Rulebook, piece: Piece, day: Day) -> Bool {
  piece.content is :reference(number, _)
    and book.passages.is_in_force(piece.passage, day)
    and not book.has_rule_on(number, day)
}

spec fn Problem.is_about(self, book: Rulebook, piece: Piece) -> Bool {
  @kind == :broken_reference
    and piece.content is :reference(number, line)
    and @line == line
    and @passages is [id]
    and id == piece.passage
    and @period is some(period)
    and @detail == broken_text(book, piece.passage, number, period)
}

spec fn is_true_break(book: Rulebook, problem: Problem) -> Bool {
  any piece in book.pieces {
    problem.is_about(book, piece) and every day: Day {
      if problem.is_on(day) { is_broken(book, piece, day) }
    }
  }
}

spec fn tells_of_break(book: Rulebook, found: [Problem], piece: Piece) -> Bool {
  every day: Day {
    if is_broken(book, piece, day) {
      any problem in found { problem.is_about(book, piece) and problem.is_on(day) }
    }
  }
}

spec fn tells_of_every_break(book: Rulebook, found: [Problem]) -> Bool {
  every piece in book.pieces { tells_of_break(book, found, piece) }
}

fn broken_references(book: Rulebook) -> List<Problem> {
  claim every problem in result { is_true_break(book, problem) }
  claim tells_of_every_break(book, result)

  rule_days = book.days_of_rules()
  var found = List<Problem>()
  for at, piece in book.pieces {
    invariant every problem in found { is_true_break(book, problem) }
    invariant every i in 0..at { tells_of_break(book, found, book.pieces[i]) }

    :reference(number, line) = piece.content else continue
    citing = book.in_force[piece.passage]
    broken = match rule_days.get(number) {
      some(target) => citing.difference(target).periods()
      none => citing.periods()
    }

    found.append(broken.map(period => Problem {
      kind: :broken_reference,
      line,
      period,
      passages: [piece.passage],
      detail: broken_text(book, piece.passage, number, period),
    }))
  }

  found
}

fn broken_text(book: Rulebook, citing: PassageId, number: Str, period: Period) -> Text {
  reason = if book.rules.has(number) { "not in force" } else { "not in the rulebook," }
  "{where_is(book, citing)} cites rule {number}, which is {reason} {period.text()}"
}

// This leaves out a passage whose parent is never in force either.
fn never_in_force(book: Rulebook) -> List<Problem> {
  claim every problem in result { problem.kind == :never_in_force }

  var found = List<Problem>()
  for id, passage in book.passages.all {
    parent = passage.parent else continue
    if book.in_force[id].is_empty() and not book.in_force[parent].is_empty() {
      found.push(Problem {
        kind: :never_in_force,
        line: book.places[id].line,
        period: none,
        passages: [id],
        detail: "{label(book, id)} in {where_is(book, id)}",
      })
    }
  }

  found
}

fn label(book: Rulebook, id: PassageId) -> Text {
  "\"{book.passages.all[id].marks.text()}\" (line {book.places[id].line})"
}

fn where_is(book: Rulebook, id: PassageId) -> Text {
  if book.places[id].rule is some(number) { "rule {number}" } else { "the preamble" }
}
