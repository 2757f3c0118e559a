// A rulebook, as a flat list of pieces that each belong to a passage.
part empty_rules, mark_syntax, rulebook_parser

import scan
import unicode
import ./days { Day, Days }
import ./notices { Notices }
import ./passages { Mark, NamedNotice, Passage, PassageId, Passages }
import ./syntax { blanks, eat_name, is_indent, whitespace }

// A choice is one pair of braces, which holds one version of some words or several.
pub type ChoiceId = Size

pub type Content =
  | words(Text)
  | heading(number: Text)
  | reference(number: Text, line: Int)
  | choice_start(ChoiceId)
  | version_start(ChoiceId)
  | choice_end(ChoiceId)

// A piece is printed on the days when its passage is in force.
pub data Piece { passage: PassageId, content: Content }

// The passage that holds all the others, and is always in force.
pub const whole_book: PassageId = 0

// Where a passage begins, and the innermost rule that it's in or is a version of.
pub data Place { line: Int, rule: Text? }

pub type Rulebook {
  pub readonly notices: Notices,
  pub readonly passages: Passages,
  pub readonly in_force: List<Days>,  // for each passage
  pub readonly places: List<Place>,   // for each passage
  pub readonly pieces: List<Piece>,
  pub readonly choices: List<List<PassageId>>,     // each choice's versions
  pub readonly rules: Map<Text, List<PassageId>>,  // each rule number's versions
}
  claim @in_force.size == @passages.all.size and @places.size == @passages.all.size
  claim every id in 0..@in_force.size {
    every day: Day {
      @in_force[id].includes(day) == @passages.is_in_force(id, day)
    }
  }
  claim every piece in @pieces { piece.passage < @passages.all.size }
  claim every ids in @choices {
    every id in ids { id < @passages.all.size }
  }
  claim every id, passage in @passages.all { (passage.parent is none) == (id == whole_book) }
  claim every passage in @passages.all { passage.mark.is_dated_by(@notices) }
  claim lists_the_headings(@rules, @pieces)
  claim names_innermost_rules(@places, @passages, @rules)

// Whether a heading with this number is in force.
pub spec fn Rulebook.has_rule_on(self, number: Text, day: Day) -> Bool {
  any piece in @pieces {
    piece.content == :heading(number) and @passages.is_in_force(piece.passage, day)
  }
}

// Returns the days on which each rule has a version in force.
pub fn Rulebook.days_of_rules(self) -> Map<Text, Days> {
  claim every number: Text { result.has(number) == @rules.has(number) }
  claim every number: Text {
    every day: Day {
      (result.get(number) is some(found) and found.includes(day)) == @has_rule_on(number, day)
    }
  }

  var found = Map<Text, Days>()
  for number, ids in @rules {
    invariant every done: Text {
      found.has(done) == (@rules.has(done) and not _rest.has(done))
    }

    invariant every done, set in found {
      every day: Day { set.includes(day) == @has_rule_on(done, day) }
    }

    found[number] = days.union_of(ids.map(id => @in_force[id]))
  }

  found
}

pub proof fn whole_book_holds_all(book: Rulebook, id: PassageId) {
  require id < book.passages.all.size
  claim book.passages.is_within(id, [whole_book])
  decreases id

  if book.passages.all[id].parent is some(parent) { whole_book_holds_all(book, parent) }
}

// On a day when a notice has no effect, it takes another one to begin or to end a passage.
pub proof fn idle_notice_does_nothing(book: Rulebook, name: Text, id: PassageId, day: Day) {
  require book.notices.get(name) is some(notice) and not notice.effect.includes(day)
  require id < book.passages.all.size

  spec passage = book.passages.all[id]
  claim if book.in_force[id].has(day) {
    passage.mark.began_by.size == 0 or another_has_effect(passage.mark.began_by, name, day)
  }

  claim if (passage.parent is not some(parent) or book.in_force[parent].has(day))
      and (passage.mark.began_by.size == 0
        or another_has_effect(passage.mark.began_by, name, day)) {
    book.in_force[id].has(day) or another_has_effect(passage.mark.ended_by, name, day)
  }
}

spec fn another_has_effect(side: [NamedNotice], name: Text, day: Day) -> Bool {
  any named in side { named.notice != name and named.effect.includes(day) }
}

// Whether each rule's versions are just the passages that have a heading with its number.
pub spec fn lists_the_headings(rules: Map<Text, List<PassageId>>, pieces: [Piece]) -> Bool {
  (every piece in pieces {
    if piece.content is :heading(number) {
      rules.get(number) is some(ids) and ids.has(piece.passage)
    }
  })
    and every number, ids in rules {
      every id in ids {
        any piece in pieces { piece.passage == id and piece.content == :heading(number) }
      }
    }
}

// Whether a rule's versions are placed in that rule, and any other passage where its parent is.
spec fn names_innermost_rules(
  places: [Place],
  passages: Passages,
  rules: Map<Text, List<PassageId>>,
) -> Bool {
  places.size == passages.all.size
    and (every number, ids in rules {
      every id in ids { id < places.size and places[id].rule == number }
    })
    and every id, place in places {
      (place.rule is some(number) and rules.get(number) is some(ids) and ids.has(id))
        or if passages.all[id].parent is some(parent) {
          place.rule == places[parent].rule
        } else {
          place.rule is none
        }
    }
}
