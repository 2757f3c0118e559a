// The terms that the claims in problems.stet use. They ask about one day at a time.
part of problems

// Whether the piece is a reference that's in force, to a rule that's missing or empty, or to a
// paragraph that's missing. A paragraph stands in for a heading that has its whole number.
pub spec fn is_broken(book: Rulebook, piece: Piece, day: Day) -> Bool {
  piece.content is :reference(number, _)
    and book.passages.is_in_force(piece.passage, day)
    and match target_of(book, number) {
      :rule => has_nothing_on(book, number, day)
      :paragraph(rule) => has_nothing_on(book, rule, day) or not has_paragraph_on(book, number, day)
      :heading_or_paragraph =>
        has_nothing_on(book, number, day) and not has_paragraph_on(book, number, day)
    }
}

spec fn rule_needed_by(book: Rulebook, number: Str) -> Str {
  if target_of(book, number) is :paragraph(rule) { rule } else { number }
}

spec fn has_nothing_on(book: Rulebook, rule: Text, day: Day) -> Bool {
  not book.has_rule_on(rule, day) or book.is_empty_on(rule, day)
}

spec fn has_paragraph_on(book: Rulebook, number: Text, day: Day) -> Bool {
  paragraphs.days_of_cited(book).get(number) is some(present) and present.includes(day)
}

// Whether there are several versions, and none is in force though their parent is.
pub spec fn lacks_a_version(book: Rulebook, ids: [PassageId], day: Day) -> Bool {
  ids.size > 1 and has_parents_on(book, ids, day) and not has_version_on(book, ids, day)
}

spec fn is_gap(book: Rulebook, group: Group, ids: [PassageId], day: Day) -> Bool {
  lacks_a_version(book, ids, day)
    and (group == :braces
      or (has_version_before(book, ids, day) and has_version_to_come(book, ids, day)))
}

pub spec fn is_overlap(book: Rulebook, ids: [PassageId], day: Day) -> Bool {
  any j in 0..ids.size {
    any i in 0..j {
      book.passages.is_in_force(ids[i], day) and book.passages.is_in_force(ids[j], day)
    }
  }
}

// A passage that no notice ever begins is left out, since that's on purpose.
spec fn is_never_in_force(book: Rulebook, id: Int) -> Bool {
  0 <= id < book.passages.all.size
    and book.passages.all[id].parent is some(parent)
    and (any day: Day { book.passages.is_in_force(parent, day) })
    and is_ever_begun(book.passages.all[id].mark)
    and not any day: Day { book.passages.is_in_force(id, day) }
}

spec fn is_ever_begun(mark: passages.Mark) -> Bool {
  mark.began_by.size == 0 or any named in mark.began_by {
    any day: Day { named.effect.includes(day) }
  }
}

pub spec fn is_faultless(book: Rulebook) -> Bool {
  (every piece in book.pieces {
    every day: Day { not is_broken(book, piece, day) }
  })
    and (every _, ids in book.rules { take_turns(book, :rule, ids) })
    and (every ids in book.choices { take_turns(book, :braces, ids) })
    and every id in 0..book.passages.all.size { not is_never_in_force(book, id) }
}

spec fn take_turns(book: Rulebook, group: Group, ids: [PassageId]) -> Bool {
  every day: Day {
    not is_gap(book, group, ids, day) and not is_overlap(book, ids, day)
  }
}

// Whether a reader would be misled by this passage: it cites nothing, or it's all or part of a
// version that has a rival.
pub spec fn misleads(book: Rulebook, id: PassageId, day: Day) -> Bool {
  (any piece in book.pieces { piece.passage == id and is_broken(book, piece, day) })
    or (any _, ids in book.rules { has_rival(book, id, ids, day) })
    or any ids in book.choices { has_rival(book, id, ids, day) }
}

spec fn has_rival(book: Rulebook, id: PassageId, ids: [PassageId], day: Day) -> Bool {
  book.passages.is_in_force(id, day)
    and (any version in ids { book.passages.holds(version, id) })
    and is_overlap(book, ids, day)
}

spec fn has_version_on(book: Rulebook, ids: [PassageId], day: Day) -> Bool {
  any id in ids { book.passages.is_in_force(id, day) }
}

spec fn has_version_before(book: Rulebook, ids: [PassageId], day: Day) -> Bool {
  any earlier: Day { earlier < day and has_version_on(book, ids, earlier) }
}

spec fn has_version_after(book: Rulebook, ids: [PassageId], day: Day) -> Bool {
  any later: Day { later > day and has_version_on(book, ids, later) }
}

spec fn has_version_to_come(book: Rulebook, ids: [PassageId], day: Day) -> Bool {
  has_version_after(book, ids, day)
    or any later: Day { later >= day and could_have_version_on(book, ids, later) }
}

spec fn could_have_version_on(book: Rulebook, ids: [PassageId], day: Day) -> Bool {
  any id in ids { stays.could_be_in_force(book, id, day) }
}

spec fn is_ever_in_force(book: Rulebook, id: PassageId) -> Bool {
  any day: Day { book.passages.is_in_force(id, day) }
}

// Whether every passage that holds all of these is in force.
spec fn has_parents_on(book: Rulebook, ids: [PassageId], day: Day) -> Bool {
  every outer: PassageId {
    if every id in ids { book.passages.holds(outer, id) } { book.passages.is_in_force(outer, day) }
  }
}

// What it takes for a report to be true.

spec fn is_true_break(book: Rulebook, problem: Problem) -> Bool {
  any piece in book.pieces {
    problem.is_about(piece) and every day: Day {
      if problem.is_on(day) {
        is_broken(book, piece, day) and problem.says_why(book, piece, day)
      }
    }
  }
}

spec fn Problem.is_about(self, piece: Piece) -> Bool {
  @kind == :broken_reference
    and piece.content is :reference(_, line)
    and @line == line
    and @passages is [id]
    and id == piece.passage
    and @period is not none
}

spec fn Problem.says_why(self, book: Rulebook, piece: Piece, day: Day) -> Bool {
  piece.content is :reference(number, _)
    and @period is some(period)
    and @detail == broken_text(book, piece.passage, number, absence_on(book, number, day), period)
}

spec fn absence_on(book: Rulebook, number: Text, day: Day) -> Absence {
  rule = rule_needed_by(book, number)
  if not book.rules.has(rule) { return :unknown }
  if not book.has_rule_on(rule, day) { return :not_in_force }
  if book.is_empty_on(rule, day) { return :empty }
  if paragraphs.days_of_cited(book).get(number) is some(present) and not present.is_empty() {
    :not_in_force
  } else {
    :unknown
  }
}

spec fn is_true(book: Rulebook, problem: Problem) -> Bool {
  match problem.kind {
    :broken_reference => is_true_break(book, problem)
    :gap | :overlap => is_true_of_versions(book, problem)
    :never_in_force => problem.passages is [id] and is_never_in_force(book, id)
  }
}

spec fn is_true_of_versions(book: Rulebook, problem: Problem) -> Bool {
  (any _, ids in book.rules { is_true_among(book, problem, :rule, ids) })
    or any ids in book.choices { is_true_among(book, problem, :braces, ids) }
}

spec fn is_true_among(book: Rulebook, problem: Problem, group: Group, ids: [PassageId]) -> Bool {
  is_true_gap(book, problem, group, ids) or is_true_overlap(book, problem, ids)
}

spec fn is_true_gap(book: Rulebook, problem: Problem, group: Group, ids: [PassageId]) -> Bool {
  problem.is_among(:gap, ids)
    and (group == :braces or problem.names_its_sides(book, ids))
    and every day: Day {
      if problem.is_on(day) { is_gap(book, group, ids, day) }
    }
}

// A gap in a rule names only versions that really are in force, and two if one really comes later.
spec fn Problem.names_its_sides(self, book: Rulebook, ids: [PassageId]) -> Bool {
  (every id in @passages { is_ever_in_force(book, id) })
    and @period is some(period)
    and (@passages.size > 1 or not has_version_after(book, ids, period.from))
}

// It has to list just the versions that are in force.
spec fn is_true_overlap(book: Rulebook, problem: Problem, ids: [PassageId]) -> Bool {
  problem.is_among(:overlap, ids) and problem.passages.size > 1 and every day: Day {
    if problem.is_on(day) {
      is_overlap(book, ids, day) and every id in ids {
        problem.passages.has(id) == book.passages.is_in_force(id, day)
      }
    }
  }
}

spec fn Problem.is_among(self, kind: Kind, ids: [PassageId]) -> Bool {
  @kind == kind
    and @period is not none
    and @passages.size > 0
    and every id in @passages { ids.has(id) }
}

// What it takes for no report to be missing.

spec fn tells_of_all(book: Rulebook, found: [Problem]) -> Bool {
  tells_of_every_break(book, found)
    and (every _, ids in book.rules { tells_of_all_among(book, found, :rule, ids) })
    and (every ids in book.choices { tells_of_all_among(book, found, :braces, ids) })
    and tells_of_all_never_in_force(book, found)
}

spec fn tells_of_all_never_in_force(book: Rulebook, found: [Problem]) -> Bool {
  every id in 0..book.passages.all.size {
    if is_never_in_force(book, id) {
      any problem in found {
        problem.kind == :never_in_force and problem.passages is [named] and named == id
      }
    }
  }
}

spec fn tells_of_every_break(book: Rulebook, found: [Problem]) -> Bool {
  every piece in book.pieces { tells_of_break(book, found, piece) }
}

spec fn tells_of_break(book: Rulebook, found: [Problem], piece: Piece) -> Bool {
  every day: Day {
    if is_broken(book, piece, day) { tells_of_break_on(book, found, piece, day) }
  }
}

spec fn tells_of_break_on(book: Rulebook, found: [Problem], piece: Piece, day: Day) -> Bool {
  any problem in found {
    problem.is_about(piece) and problem.is_on(day) and problem.says_why(book, piece, day)
  }
}

spec fn tells_of_all_among(
  book: Rulebook,
  found: [Problem],
  group: Group,
  ids: [PassageId],
) -> Bool {
  (every day: Day {
    if is_gap(book, group, ids, day) { tells_of_gap(found, ids, day) }
  })
    and every day: Day {
      if is_overlap(book, ids, day) { tells_of_overlap(book, found, ids, day) }
    }
}

spec fn tells_of_gap(found: [Problem], ids: [PassageId], day: Day) -> Bool {
  any problem in found { problem.is_among(:gap, ids) and problem.is_on(day) }
}

spec fn tells_of_overlap(book: Rulebook, found: [Problem], ids: [PassageId], day: Day) -> Bool {
  any problem in found { is_true_overlap(book, problem, ids) and problem.is_on(day) }
}

pub spec fn names_all_that_mislead(book: Rulebook, found: [Problem]) -> Bool {
  every id: PassageId {
    every day: Day {
      if misleads(book, id, day) {
        any problem in found { problem.reaches(book, id, day) and problem.is_on(day) }
      }
    }
  }
}

pub spec fn names_all_missing_words(book: Rulebook, found: [Problem]) -> Bool {
  every ids in book.choices {
    every day: Day {
      if lacks_a_version(book, ids, day) {
        any problem in found {
          problem.is_on(day) and any id in problem.passages { ids.has(id) }
        }
      }
    }
  }
}

pub spec fn Problem.reaches(self, book: Rulebook, id: PassageId, day: Day) -> Bool {
  @passages.has(id)
    or (@kind == :overlap
      and book.passages.is_in_force(id, day)
      and any version in @passages { book.passages.holds(version, id) })
}

// The rest help with the order of reports, and with the proofs.

spec fn comes_in_order(one: Problem, next: Problem) -> Bool {
  one.line < next.line
    or (one.line == next.line
      and (one.period is not some(period)
        or period.from <= (next.period?.from else days.first_day)))
}

spec fn are_days_of(book: Rulebook, ids: [PassageId], in_force: [Days]) -> Bool {
  in_force.size == ids.size and every at in 0..ids.size {
    every day: Day {
      in_force[at].includes(day) == book.passages.is_in_force(ids[at], day)
    }
  }
}

proof fn what_a_full_report_shows(book: Rulebook, found: [Problem]) {
  require every problem in found { is_true(book, problem) }
  require tells_of_all(book, found)
  claim (found.size == 0) == is_faultless(book)
  claim names_all_that_mislead(book, found)
  claim names_all_missing_words(book, found)

  prove every outer: PassageId {
    every id: PassageId {
      every day: Day {
        if book.passages.holds(outer, id) and book.passages.is_in_force(id, day) {
          book.passages.is_in_force(outer, day)
        }
      }
    }
  } by {
    passages.never_outlives_what_holds_it(book.passages, outer, id, day)
  }

  if found.size > 0 {
    prove if found[0].period is some(period) { found[0].is_on(period.from) }
  }
}

proof fn order_changes_nothing(book: Rulebook, found: [Problem], sorted: [Problem]) {
  require is_permutation(found, sorted) and tells_of_all(book, found)
  claim tells_of_all(book, sorted)

  prove every problem in found { sorted.has(problem) }
}
