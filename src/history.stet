// The wordings that a rule has had, and the notices that changed them.
import ./days { Day, Period }
import ./passages { PassageId }
import ./rulebook { Rulebook }
import ./wording { Scope }

pub data Entry {
  period: Period,
  text: Text,  // empty while the rule isn't in force

  // The notices that started or stopped having effect on its first day, among those that are named
  // by a passage that started or stopped then.
  causes: List<Text>,
}

pub fn entries(book: Rulebook, scope: Scope) -> List<Entry> {
  claim every entry in result {
    every day: Day {
      if entry.period.has(day) { entry.text == wording.lay_out(scope.pieces_on(book, day)) }
    }
  }

  // The entries cover the whole calendar in order, and each one's text differs from the last one's.
  claim every day: Day {
    any entry in result { entry.period.has(day) }
  }

  claim every i in 1..result.size {
    result[i - 1].period.until == result[i].period.from and result[i - 1].text != result[i].text
  }

  claim every entry in result {
    every cause in entry.causes { changes_effect_on(book, cause, entry.period.from) }
  }

  ids = scope.passages()
  var found = List<Entry>()
  periods = days.steady_periods(ids.map(id => book.in_force[id]))
  for at, period in periods {
    invariant if at > 0 { found[found.size - 1].period.until == periods[at - 1].until }

    invariant every day: Day {
      if any i in 0..at { periods[i].has(day) } {
        any entry in found { entry.period.has(day) }
      }
    }

    text = wording.text_on(book, scope, period.from)

    // No passage starts or stops within the period, so its first day's text is every day's.
    prove every day: Day {
      if period.has(day) {
        identical(scope.pieces_on(book, day), scope.pieces_on(book, period.from))
      }
    } by {
      prove every id in ids {
        book.in_force[id].includes(day) == book.in_force[id].includes(period.from)
      }

      filter_same(
        scope.pieces,
        piece => book.passages.is_in_force(piece.passage, day),
        piece => book.passages.is_in_force(piece.passage, period.from),
      )
    }

    if edit found.last() is some(last) and last.text == text {
      last.period = Period { from: last.period.from, until: period.until }
    } else {
      found.push(Entry { period, text, causes: causes_on(book, ids, period.from) })
    }
  }

  found
}

// Whether the list of notices has this one start or stop having effect on the day.
spec fn changes_effect_on(book: Rulebook, id: Text, day: Day) -> Bool {
  book.notices.get(id) is some(notice)
    and (notice.effect.starts_on(day) or notice.effect.stops_on(day))
}

// A passage starts or stops because of its own mark, or because its parent does.
fn causes_on(book: Rulebook, ids: [PassageId], day: Day) -> List<Text> {
  claim every cause in result { changes_effect_on(book, cause, day) }

  var causes = Set<Text>(), visited = Set<PassageId>()
  for id in ids {
    invariant every cause in causes { changes_effect_on(book, cause, day) }

    var next: PassageId? = id
    while next is some(at) and book.in_force[at].last_change(day) == day and not visited.has(at) {
      visited.add(at)
      passage = book.passages.all[at]
      for side in [passage.mark.began_by[..], passage.mark.ended_by[..]] {
        for named in side {
          if named.effect.changes_on(day) { causes.add(named.notice) }
        }
      }

      next = passage.parent
    }
  }

  causes.keys()
}
