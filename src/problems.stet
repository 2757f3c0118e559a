// What's wrong with a rulebook, and on which days.
part broken_references, problem_terms

import ./days { Day, Days, Period }
import ./paragraphs { target_of }
import ./passages { PassageId }
import ./rulebook { Piece, Rulebook }
import ./stays
import ./versions

table Kind         | text: Str {
  gap              | "gap"
  overlap          | "overlap"
  broken_reference | "broken reference"
  never_in_force   | "never in force"
}

// What some versions are versions of. A rule can be added or repealed, so it only has gaps between
// its versions, of which the later may be stayed. Braces need one of theirs whenever their
// parent is in force.
type Group = rule | braces

pub type Problem {
  kind: Kind,
  line: Int,
  pub readonly period: Period?,  // none for a passage that's never in force
  pub readonly passages: List<PassageId>,
  detail: Text,
}

pub fn Problem.text(self, file_name: Str) -> Text { "{file_name}:{@line}: {@kind.text}: {@detail}" }

pub fn Problem.is_on(self, day: Day) -> Bool { @period is some(period) and period.has(day) }

// Whether it's also a problem for one of the passages that `held` lists under its own.
pub fn Problem.spreads_to(self, book: Rulebook, held: Map<PassageId, List<PassageId>>) -> Bool {
  claim every outer in @passages {
    every id: PassageId {
      every day: Day {
        if @kind == :overlap
            and @is_on(day)
            and passages.lists(held, outer, id)
            and book.passages.is_in_force(id, day) {
          result
        }
      }
    }
  }

  @passages.any(
    outer => held.get(outer) is some(inner) and inner.any(id => @is_shared_on(book.in_force[id]))
  )
}

fn Problem.is_shared_on(self, inner: Days) -> Bool {
  claim every day: Day {
    if @kind == :overlap and @is_on(day) and inner.includes(day) { result }
  }

  match @kind {
    :overlap => @period is some(period) and not inner.intersection(period.days()).is_empty()
    :never_in_force => true
    :gap | :broken_reference => false
  }
}

pub fn find(book: Rulebook) -> List<Problem> {
  claim every problem in result { is_true(book, problem) }
  claim tells_of_all(book, result)
  claim result.is_empty() == is_faultless(book)
  claim names_all_that_mislead(book, result)
  claim names_all_missing_words(book, result)

  // They come in the order of their lines, and then of their first days.
  claim every i in 1..result.size { comes_in_order(result[i - 1], result[i]) }

  var found =
    broken_references(book) + never_in_force(book) + among_rules(book) + among_choices(book)
  spec unsorted = found
  found.sort_by(problem => (problem.line, problem.period?.from else days.first_day))
  proof order_changes_nothing(book, unsorted, found)
  proof what_a_full_report_shows(book, found)
  found
}

fn among_rules(book: Rulebook) -> List<Problem> {
  claim every problem in result {
    problem.kind is :gap | :overlap and is_true_of_versions(book, problem)
  }

  claim every _, ids in book.rules { tells_of_all_among(book, result, :rule, ids) }

  var found = List<Problem>()
  for number, ids in book.rules {
    found.append(among_versions(book, "rule {number}", :rule, ids))
  }

  found
}

fn among_choices(book: Rulebook) -> List<Problem> {
  claim every problem in result {
    problem.kind is :gap | :overlap and is_true_of_versions(book, problem)
  }

  claim every ids in book.choices { tells_of_all_among(book, result, :braces, ids) }

  var found = List<Problem>()
  for ids in book.choices {
    found.append(among_versions(book, "a passage in {where_is(book, ids[0])}", :braces, ids))
  }

  found
}

fn among_versions(book: Rulebook, subject: Str, group: Group, ids: [PassageId]) -> List<Problem> {
  claim every problem in result { is_true_among(book, problem, group, ids) }
  claim tells_of_all_among(book, result, group, ids)

  // A lone passage isn't between versions, even while a trial interrupts it.
  if ids.size < 2 { return [] }

  in_force = ids.map(id => book.in_force[id])
  gaps_among(book, subject, group, ids, in_force) + overlaps_among(book, subject, ids, in_force)
}

fn gaps_among(
  book: Rulebook,
  subject: Str,
  group: Group,
  ids: [PassageId],
  in_force: [Days],
) -> List<Problem> {
  proved require ids.size > 1 and are_days_of(book, ids, in_force)
  claim every problem in result { is_true_gap(book, problem, group, ids) }
  claim every day: Day {
    if is_gap(book, group, ids, day) { tells_of_gap(result, ids, day) }
  }

  parent = book.in_force[shared_parent(book, ids)]
  gaps = match group {
    // Most rules end with a version that's later than any gap, so their stays needn't be looked at.
    :rule if in_force.any(set => set.is_endless()) =>
      versions.gaps(in_force, days.no_days(), parent)
    :rule => versions.gaps(in_force, days_that_could_have_version(book, ids), parent)
    :braces => parent.difference(days.union_of(in_force))
  }

  prove every day: Day {
    versions.has_version(in_force, day) == has_version_on(book, ids, day)
  }

  prove every day: Day { gaps.includes(day) == is_gap(book, group, ids, day) }
  gaps.periods().map(period => gap_report(book, subject, ids, period))
}

fn days_that_could_have_version(book: Rulebook, ids: [PassageId]) -> Days {
  claim every day: Day {
    result.includes(day) == could_have_version_on(book, ids, day)
  }

  days.union_of(ids.map(id => stays.possible_days(book, id)))
}

fn gap_report(book: Rulebook, subject: Str, ids: [PassageId], period: Period) -> Problem {
  claim result.is_among(:gap, ids) and result.period == period
  claim if is_gap(book, :rule, ids, period.from) { result.names_its_sides(book, ids) }

  (named, sides): (List<PassageId>, Text) = match neighbors(book, ids, period) {
    (some(before), some(after)) =>
      ([before, after], ", between {version_text(book, before)} and {version_text(book, after)}")
    (some(before), none) => ([before], ", after {version_text(book, before)}")
    (none, some(after)) => ([after], ", ahead of {version_text(book, after)}")
    (none, none) => ([ids[0]], "")
  }

  Problem {
    kind: :gap,
    line: book.places[named[named.size - 1]].line,
    period,
    passages: named,
    detail: "{subject} has no version {period.text()}{sides}",
  }
}

fn overlaps_among(
  book: Rulebook,
  subject: Str,
  ids: [PassageId],
  in_force: [Days],
) -> List<Problem> {
  proved require are_days_of(book, ids, in_force)
  claim every problem in result { is_true_overlap(book, problem, ids) }
  claim every day: Day {
    if is_overlap(book, ids, day) { tells_of_overlap(book, result, ids, day) }
  }

  prove every day: Day {
    versions.has_two(in_force, day) == is_overlap(book, ids, day)
  }

  versions.overlaps(in_force).map(overlap => {
    together = ids_at(ids, overlap.positions)
    listed = together.map(id => version_text(book, id)).join(", ")
    Problem {
      kind: :overlap,
      line: book.places[together[1]].line,
      period: overlap.period,
      detail: "{subject} has {together.size} versions {overlap.period.text()}: {listed}",
      passages: together,
    }
  })
}

fn ids_at(ids: [PassageId], positions: [Size]) -> List<PassageId> {
  claim result.size == positions.size
  claim every at in positions { at < ids.size and result.has(ids[at]) }
  claim every id in result {
    any at in positions { ids[at] == id }
  }

  positions.map(at => ids[at])
}

// A rule's versions can have different parents, as when it moves to another chapter.
fn shared_parent(book: Rulebook, ids: [PassageId]) -> PassageId {
  claim every day: Day {
    book.passages.is_in_force(result, day) == has_parents_on(book, ids, day)
  }

  var ancestor = ids[0]
  for at in 1..ids.size {
    invariant every outer: PassageId {
      book.passages.holds(outer, ancestor)
        == every i in 0..at { book.passages.holds(outer, ids[i]) }
    }

    ancestor =
      book.passages.common_ancestor(ancestor, ids[at]) else panic("the whole book holds both")
  }

  prove every outer: PassageId {
    every day: Day {
      if book.passages.holds(outer, ancestor) and book.passages.is_in_force(ancestor, day) {
        book.passages.is_in_force(outer, day)
      }
    }
  } by {
    passages.never_outlives_what_holds_it(book.passages, outer, ancestor, day)
  }

  ancestor
}

// Returns the version that stopped last before a gap, and the one that starts first after it.
fn neighbors(book: Rulebook, ids: [PassageId], gap: Period) -> (PassageId?, PassageId?) {
  claim if result.0 is some(before) {
    ids.has(before) and is_ever_in_force(book, before)
  } else {
    not has_version_before(book, ids, gap.from)
  }

  claim if result.1 is some(after) {
    ids.has(after) and is_ever_in_force(book, after)
  } else {
    has_version_on(book, ids, gap.from) or not has_version_after(book, ids, gap.from)
  }

  ended = ids.filter_map(id => (try book.in_force[id].last_change(gap.from), id))
  coming = ids.filter_map(id => (try book.in_force[id].next_change(gap.from), id))
  (ended.max().map(((_, id)) => id), coming.min().map(((_, id)) => id))
}

// This leaves out a passage whose parent is never in force either, and one that's called off.
fn never_in_force(book: Rulebook) -> List<Problem> {
  claim every problem in result { problem.kind == :never_in_force and is_true(book, problem) }
  claim tells_of_all_never_in_force(book, result)

  var found = List<Problem>()
  for id, passage in book.passages.all {
    parent = passage.parent else continue
    if passage.mark.is_called_off() { continue }
    if book.in_force[id].is_empty() and not book.in_force[parent].is_empty() {
      found.push(Problem {
        kind: :never_in_force,
        line: book.places[id].line,
        period: none,
        passages: [id],
        detail: "{version_text(book, id)} in {where_is(book, id)}",
      })
    }
  }

  found
}

// Says which version a report means, as in `"from A" (line 3)`.
fn version_text(book: Rulebook, id: PassageId) -> Text {
  "\"{book.passages.all[id].mark.text()}\" (line {book.places[id].line})"
}

fn where_is(book: Rulebook, id: PassageId) -> Text {
  if book.places[id].rule is some(number) { "rule {number}" } else { "the preamble" }
}
