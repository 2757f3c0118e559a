// A proof that two lists of notices put the same passages in force on a day that they agree about.
import ./days { Day }
import ./passages { NamedNotice, PassageId }
import ./rulebook { Rulebook }

// Whether they're one rulebook, read with two lists whose notices agree about this day.
pub spec fn differ_only_on_other_days(one: Rulebook, other: Rulebook, day: Day) -> Bool {
  identical(one.pieces, other.pieces)
    and one.passages.all.size == other.passages.all.size
    and (every id, passage in one.passages.all {
      passage.parent == other.passages.all[id].parent
        and name_the_same(passage.mark.began_by, other.passages.all[id].mark.began_by)
        and name_the_same(passage.mark.ended_by, other.passages.all[id].mark.ended_by)
    })
    and every name, notice in one.notices {
      other.notices.get(name) is some(twin)
        and twin.effect.includes(day) == notice.effect.includes(day)
    }
}

spec fn name_the_same(one: [NamedNotice], other: [NamedNotice]) -> Bool {
  one.size == other.size and every i in 0..one.size { one[i].notice == other[i].notice }
}

pub proof fn same_passages_in_force(one: Rulebook, other: Rulebook, id: PassageId, day: Day) {
  require differ_only_on_other_days(one, other, day)
  claim one.passages.is_in_force(id, day) == other.passages.is_in_force(id, day)
  decreases id

  if id < one.passages.all.size and one.passages.all[id].parent is some(parent) {
    same_passages_in_force(one, other, parent, day)
  }
}
