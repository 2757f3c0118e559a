// The wordings that a rule has had, and the notices that changed them.
import ./days { Day, Period }
import ./passages { PassageId }
import ./rulebook { Rulebook }
import ./wording { Scope }

pub data Entry {
  period: Period,
  text: Text,  // empty while the rule isn't in force

  // The notices that took effect or expired on its first day, among those that are named by a
  // passage that started or stopped then.
  causes: List<Text>,
}

// The entries cover the whole calendar in order, and each one's text differs from the last one's.
pub fn entries(book: Rulebook, scope: Scope) -> List<Entry> {
  ids = scope.passages()
  var found = List<Entry>()
  for period in days.steady_periods(ids.map(id => book.in_force[id])) {
    text = wording.text_on(book, scope, period.from)
    if edit found.last() is some(last) and last.text == text {
      last.period = Period { from: last.period.from, until: period.until }
    } else {
      found.push(Entry { period, text, causes: causes_on(book, ids, period.from) })
    }
  }

  found
}

// A passage starts or stops because of its own marks, or because its parent does.
fn causes_on(book: Rulebook, ids: [PassageId], day: Day) -> List<Text> {
  var causes = Set<Text>(), visited = Set<PassageId>()
  for id in ids {
    var next: PassageId? = id
    while next is some(at) and book.in_force[at].last_change(day) == day and not visited.has(at) {
      visited.add(at)
      passage = book.passages.all[at]
      for mark in passage.marks.began_by + passage.marks.ended_by {
        if mark.period.from == day or mark.period.until == day { causes.add(mark.notice) }
      }

      next = passage.parent
    }
  }

  causes.keys()
}
