// What's wrong with a rulebook, and on which days.
import ./days { Days, Period }
import ./passages { PassageId }
import ./rulebook { Rulebook }
import ./versions

table Kind         | label: Str {
  gap              | "gap"
  overlap          | "overlap"
  broken_reference | "broken reference"
  never_in_force   | "never in force"
}

pub type Problem {
  kind: Kind,
  line: Int,
  pub readonly period: Period?,  // none for a passage that's never in force
  pub readonly passages: List<PassageId>,
  detail: Text,
}

pub fn Problem.text(self, file_name: Str) -> Text {
  "{file_name}:{@line}: {@kind.label}: {@detail}"
}

// Returns the problems in the order of their lines, and then of their first days.
pub fn find(book: Rulebook) -> List<Problem> {
  var found = broken_references(book) + never_in_force(book)
  for number, ids in book.rules { found.append(among_versions(book, "rule {number}", ids)) }
  for ids in book.choices {
    found.append(among_versions(book, "a passage in {where_is(book, ids[0])}", ids))
  }

  found.sort_by(problem => (problem.line, problem.period?.from else days.first_day))
  found
}

fn among_versions(book: Rulebook, subject: Str, ids: [PassageId]) -> List<Problem> {
  // A lone passage that a trial suspends isn't between versions.
  if ids.size < 2 { return [] }

  var found = List<Problem>()
  in_force = ids.map(id => book.in_force[id])
  for period in versions.gaps(in_force, book.in_force[shared_parent(book, ids)]).periods() {
    (before, after) = neighbors(book, ids, period)
    sides = "{label(book, before)} and {label(book, after)}"
    found.push(Problem {
      kind: :gap,
      line: book.places[after].line,
      period,
      passages: [before, after],
      detail: "{subject} has no version {period.text()}, between {sides}",
    })
  }

  for overlap in versions.overlaps(in_force) {
    together = overlap.positions.map(at => ids[at])
    labels = together.map(id => label(book, id)).join(", ")
    found.push(Problem {
      kind: :overlap,
      line: book.places[together[1]].line,
      period: overlap.period,
      detail: "{subject} has {together.size} versions {overlap.period.text()}: {labels}",
      passages: together,
    })
  }

  found
}

// A rule's versions can have different parents, as when it moves to another chapter.
fn shared_parent(book: Rulebook, ids: [PassageId]) -> PassageId {
  var ancestor = ids[0]
  for id in ids[1..] {
    ancestor = book.passages.common_ancestor(ancestor, id) else panic("the whole book holds both")
  }

  ancestor
}

// Returns the version that stopped last before a gap, and the one that starts first after it.
fn neighbors(book: Rulebook, ids: [PassageId], gap: Period) -> (PassageId, PassageId) {
  ended = ids.filter_map(id => (try book.in_force[id].last_change(gap.from), id))
  coming = ids.filter_map(id => (try book.in_force[id].next_change(gap.from), id))
  (_, before) = ended.max() else panic("a gap has a version before it")
  (_, after) = coming.min() else panic("a gap has a version after it")
  (before, after)
}

fn broken_references(book: Rulebook) -> List<Problem> {
  var rule_days = Map<Text, Days>(), found = List<Problem>()
  for number, ids in book.rules {
    rule_days[number] = days.union_of(ids.map(id => book.in_force[id]))
  }

  for piece in book.pieces {
    :reference(number, line) = piece.content else continue
    citing = book.in_force[piece.passage]
    (broken, reason) = match rule_days.get(number) {
      some(target) => (citing.difference(target).periods(), "which is not in force")
      none => (citing.periods(), "which is not in the rulebook,")
    }

    for period in broken {
      found.push(Problem {
        kind: :broken_reference,
        line,
        period,
        passages: [piece.passage],
        detail: "{where_is(book, piece.passage)} cites rule {number}, {reason} {period.text()}",
      })
    }
  }

  found
}

// This leaves out a passage whose parent is never in force either.
fn never_in_force(book: Rulebook) -> List<Problem> {
  var found = List<Problem>()
  for id, passage in book.passages.all {
    parent = passage.parent else continue
    if book.in_force[id].is_empty() and not book.in_force[parent].is_empty() {
      found.push(Problem {
        kind: :never_in_force,
        line: book.places[id].line,
        period: none,
        passages: [id],
        detail: "{label(book, id)} in {where_is(book, id)}",
      })
    }
  }

  found
}

fn label(book: Rulebook, id: PassageId) -> Text {
  "\"{book.passages.all[id].marks.text()}\" (line {book.places[id].line})"
}

fn where_is(book: Rulebook, id: PassageId) -> Text {
  if book.places[id].rule is some(number) { "rule {number}" } else { "the preamble" }
}
