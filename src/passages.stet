// Dated passages, which nest, and the days on which each is in force.
import ./days { Day, Days }
import ./notices { Notices }

// A notice that a mark names, and the days on which that notice has effect.
pub data NamedNotice { notice: Text, effect: Days }

// What dates a passage, such as `from A, B until C`. An undated passage's mark names no notices.
pub data Mark { began_by: List<NamedNotice> = [], ended_by: List<NamedNotice> = [] }

// A passage's position among those of its rulebook.
pub type PassageId = Size

pub data Passage { parent: PassageId?, mark: Mark }

pub type Passages { pub readonly all: List<Passage> = [] }
  claim every id, passage in @all { passage.parent is not some(parent) or parent < id }

pub fn Passages.new() -> Passages { Passages {} }

pub fn Passages.add(edit self, take passage: Passage) -> PassageId {
  require passage.parent is not some(parent) or parent < @all.size

  @all.push(passage)
  @all.size - 1
}

// Whether `outer` is this passage, or is somewhere around it.
pub spec fn Passages.holds(self, outer: Int, id: Int) -> Bool {
  claim if result { outer <= id }
  decreases id

  outer == id or (0 <= id < @all.size and @all[id].parent is some(parent) and @holds(outer, parent))
}

// Returns this passage and each one around it.
pub fn Passages.holders(self, id: PassageId) -> List<PassageId> {
  claim every outer: PassageId { result.has(outer) == @holds(outer, id) }

  var found: List<PassageId> = [id], at = id
  while @all[at].parent is some(parent) {
    invariant found.has(at)
    invariant every outer: PassageId {
      @holds(outer, id) == (found.has(outer) or @holds(outer, at))
    }

    found.push(parent)
    at = parent
  }

  found
}

// Lists each of these passages under every one that is or holds it.
pub fn Passages.by_holder(self, ids: [PassageId]) -> Map<PassageId, List<PassageId>> {
  claim every id in ids {
    every outer: PassageId {
      if @holds(outer, id) { lists(result, outer, id) }
    }
  }

  var held = Map<PassageId, List<PassageId>>()
  for at, id in ids {
    invariant every done in ids[..at] {
      every outer: PassageId {
        if @holds(outer, done) { lists(held, outer, done) }
      }
    }

    spec before = held
    holders = @holders(id)
    for count, outer in holders {
      invariant every known: PassageId {
        every inner: PassageId {
          if lists(before, known, inner) { lists(held, known, inner) }
        }
      }

      invariant every done in holders[..count] { lists(held, done, id) }

      held.get_or_insert(outer, []).push(id)
    }
  }

  held
}

pub spec fn lists(held: Map<PassageId, List<PassageId>>, outer: PassageId, id: PassageId) -> Bool {
  held.get(outer) is some(inner) and inner.has(id)
}

// Returns the innermost passage that is or holds each of the two, if there's one.
pub fn Passages.common_ancestor(self, one: PassageId, other: PassageId) -> PassageId? {
  claim every outer: PassageId {
    (@holds(outer, one) and @holds(outer, other))
      == (result is some(inner) and @holds(outer, inner))
  }

  var a = one, b = other
  while a != b {
    invariant every outer: PassageId {
      (@holds(outer, one) and @holds(outer, other)) == (@holds(outer, a) and @holds(outer, b))
    }

    if a > b { a = try @all[a].parent } else { b = try @all[b].parent }
  }

  a
}

// Returns the mark as the rulebook has it, such as "from N1 until N2, N3".
pub fn Mark.text(self) -> Text {
  var parts = List<Text>()
  for (keyword, side) in [("from", @began_by), ("until", @ended_by)] {
    if not side.is_empty() {
      parts.push("{keyword} {side.map(named => named.notice).join(", ")}")
    }
  }

  if parts.is_empty() { "undated" } else { parts.join(" ") }
}

// Whether it has `from` notices, and none of them ever has effect.
pub fn Mark.is_called_off(self) -> Bool {
  not @began_by.is_empty() and @began_by.all(named => named.effect.is_empty())
}

// Whether each notice that it names has its final days, after every line of the list.
pub spec fn Mark.is_dated_by(self, notices: Notices) -> Bool {
  (every named in @began_by { named.is_dated_by(notices) })
    and every named in @ended_by { named.is_dated_by(notices) }
}

pub spec fn NamedNotice.is_dated_by(self, notices: Notices) -> Bool {
  notices.get(@notice) is some(notice) and notice.effect == @effect
}

pub spec fn Mark.allows(self, day: Day) -> Bool {
  (@began_by.size == 0 or any named in @began_by { named.effect.includes(day) })
    and not any named in @ended_by { named.effect.includes(day) }
}

pub spec fn Passages.is_in_force(self, id: Int, day: Day) -> Bool {
  decreases id

  0 <= id < @all.size
    and @all[id].mark.allows(day)
    and (@all[id].parent is not some(parent) or @is_in_force(parent, day))
}

// Whether the passage is one of `tops`, or is somewhere inside one.
pub spec fn Passages.is_within(self, id: Int, tops: [PassageId]) -> Bool {
  decreases id

  0 <= id < @all.size
    and ((any top in tops { top == id })
      or (@all[id].parent is some(parent) and @is_within(parent, tops)))
}

pub fn Passages.days_in_force(self) -> List<Days> {
  claim result.size == @all.size
  claim every id in 0..@all.size {
    every day: Day { result[id].includes(day) == @is_in_force(id, day) }
  }

  var in_force = List<Days>()
  for passage in @all {
    own = passage.mark.allowed_days()
    in_force.push(
      if passage.parent is some(parent) { own.intersection(in_force[parent]) } else { own }
    )
  }

  in_force
}

pub fn Mark.allowed_days(self) -> Days {
  claim every day: Day { result.includes(day) == @allows(day) }

  begun = if @began_by.is_empty() { days.all_days() } else { days_of_any(@began_by) }
  begun.difference(days_of_any(@ended_by))
}

fn days_of_any(side: [NamedNotice]) -> Days {
  claim every day: Day {
    result.includes(day) == any named in side { named.effect.includes(day) }
  }

  var found = days.no_days()
  for named in side { found = found.union(named.effect) }

  found
}

// What holds a passage inside `tops` is either inside them too, or around one of them.
pub proof fn inside_or_around(
  passages: Passages,
  outer: PassageId,
  id: PassageId,
  tops: [PassageId],
  day: Day,
) {
  claim if passages.holds(outer, id)
      and passages.is_within(id, tops)
      and passages.is_in_force(id, day) {
    passages.is_within(outer, tops) or any top in tops {
      passages.holds(outer, top) and passages.is_in_force(top, day)
    }
  }

  decreases id

  if id < passages.all.size and passages.all[id].parent is some(parent) {
    inside_or_around(passages, outer, parent, tops, day)
  }
}

// The lemmas below state what a reader of the rulebook relies on, as a check on `is_in_force`.

spec fn NamedNotice.lasts_from(self, start: Day) -> Bool {
  every day: Day { @effect.includes(day) == (day >= start) }
}

// A passage between two lasting notices has the day of the first, and not the day of the second.
pub proof fn starts_and_ends_on_its_days(
  passages: Passages,
  id: PassageId,
  start: Day,
  end: Day,
  day: Day,
) {
  require id < passages.all.size
  require passages.all[id].mark.began_by is [began] and began.lasts_from(start)
  require passages.all[id].mark.ended_by is [ended] and ended.lasts_from(end)
  require passages.all[id].parent is not some(parent) or passages.is_in_force(parent, day)
  claim passages.is_in_force(id, day) == (start <= day < end)
}

pub proof fn never_outlives_its_parent(passages: Passages, id: PassageId, day: Day) {
  require id < passages.all.size
  claim if passages.all[id].parent is some(parent) and passages.days_in_force()[id].has(day) {
    passages.days_in_force()[parent].has(day)
  }
}

pub proof fn never_outlives_what_holds_it(
  passages: Passages,
  outer: PassageId,
  id: PassageId,
  day: Day,
) {
  claim if passages.holds(outer, id) and passages.is_in_force(id, day) {
    passages.is_in_force(outer, day)
  }

  decreases id

  if id < passages.all.size and passages.all[id].parent is some(parent) {
    never_outlives_what_holds_it(passages, outer, parent, day)
  }
}

// Whether the notice either misses both days, as a trial between them does, or has effect on both.
spec fn NamedNotice.is_same_on(self, before: Day, after: Day) -> Bool {
  @effect.includes(before) == @effect.includes(after)
}

// If nothing but whole trials came between two days, the same passages are in force on both.
pub proof fn earlier_wording_returns(passages: Passages, id: PassageId, before: Day, after: Day) {
  require every passage in passages.all {
    (every named in passage.mark.began_by { named.is_same_on(before, after) })
      and every named in passage.mark.ended_by { named.is_same_on(before, after) }
  }

  claim passages.is_in_force(id, after) == passages.is_in_force(id, before)
  decreases id

  if id < passages.all.size and passages.all[id].parent is some(parent) {
    earlier_wording_returns(passages, parent, before, after)
  }
}
