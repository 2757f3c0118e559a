// The days that a passage could have had, but for stays. A notice's stays are the lines that
// suspend, resume or withdraw it.
import ./days { Day, Days }
import ./passages { Mark, NamedNotice, PassageId }
import ./rulebook { Rulebook }

// Whether it would be in force if only the notices in `stayed` had their stays.
pub spec fn would_be_in_force(book: Rulebook, stayed: Set<Text>, id: PassageId, day: Day) -> Bool {
  every outer, passage in book.passages.all {
    if book.passages.holds(outer, id) { would_allow(book, stayed, passage.mark, day) }
  }
}

spec fn would_allow(book: Rulebook, stayed: Set<Text>, mark: Mark, day: Day) -> Bool {
  (mark.began_by.size == 0
      or any named in mark.began_by { would_have_effect(book, stayed, named.notice, day) })
    and not any named in mark.ended_by { would_have_effect(book, stayed, named.notice, day) }
}

spec fn would_have_effect(book: Rulebook, stayed: Set<Text>, name: Text, day: Day) -> Bool {
  book.notices.get(name) is some(notice)
    and if stayed.has(name) { notice.effect.includes(day) } else { notice.is_planned_on(day) }
}

// Whether it would be in force if some or all of the notices had no stays.
pub spec fn could_be_in_force(book: Rulebook, id: PassageId, day: Day) -> Bool {
  any stayed: Set<Text> { would_be_in_force(book, stayed, id, day) }
}

pub fn possible_days(book: Rulebook, id: PassageId) -> Days {
  claim every day: Day { result.includes(day) == could_be_in_force(book, id, day) }

  stayed = ending_notices(book, book.passages.holders(id))
  prove every day: Day {
    every other: Set<Text> {
      if would_be_in_force(book, other, id, day) { would_be_in_force(book, stayed, id, day) }
    }
  } by {
    no_choice_has_more_days(book, stayed, other, id, day)
  }

  days_if_stayed(book, stayed, id)
}

fn ending_notices(book: Rulebook, ids: [PassageId]) -> Set<Text> {
  claim every name: Text {
    result.has(name) == any id in ids { ends(book, name, id) }
  }

  var found = Set<Text>()
  for id in ids {
    for named in book.passages.all[id].mark.ended_by { found.add(named.notice) }
  }

  found
}

spec fn ends(book: Rulebook, name: Text, id: PassageId) -> Bool {
  book.passages.all.get(id) is some(passage)
    and any named in passage.mark.ended_by { named.notice == name }
}

// A passage has the most days if just the notices that would end it keep their stays.
proof fn no_choice_has_more_days(
  book: Rulebook,
  stayed: Set<Text>,
  other: Set<Text>,
  id: PassageId,
  day: Day,
) {
  require every name: Text {
    stayed.has(name)
      == any outer: PassageId { book.passages.holds(outer, id) and ends(book, name, outer) }
  }

  claim if would_be_in_force(book, other, id, day) { would_be_in_force(book, stayed, id, day) }
}

fn days_if_stayed(book: Rulebook, stayed: Set<Text>, id: PassageId) -> Days {
  claim every day: Day {
    result.includes(day) == would_be_in_force(book, stayed, id, day)
  }

  holders = book.passages.holders(id)
  var found = days.all_days()
  for at, outer in holders {
    invariant every day: Day {
      found.includes(day) == every done in holders[..at] {
        would_allow(book, stayed, book.passages.all[done].mark, day)
      }
    }

    found = found.intersection(days_allowed_if_stayed(book, stayed, book.passages.all[outer].mark))
  }

  found
}

fn days_allowed_if_stayed(book: Rulebook, stayed: Set<Text>, mark: Mark) -> Days {
  claim every day: Day { result.includes(day) == would_allow(book, stayed, mark, day) }

  Mark {
    began_by: mark.began_by.map(named => redated(book, stayed, named.notice)),
    ended_by: mark.ended_by.map(named => redated(book, stayed, named.notice)),
  }.allowed_days()
}

fn redated(book: Rulebook, stayed: Set<Text>, name: Text) -> NamedNotice {
  claim every day: Day {
    result.effect.includes(day) == would_have_effect(book, stayed, name, day)
  }

  notice = book.notices.get(name) else panic("the parser refuses a mark with no notice")
  NamedNotice {
    notice: name,
    effect: if stayed.has(name) { notice.effect } else { notice.planned_days() },
  }
}
