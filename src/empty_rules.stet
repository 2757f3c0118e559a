// The days on which a rule is only a number.
part of rulebook

// Whether the rule is in force, but no title, words, reference or inner rule is in force in any of
// its versions.
pub spec fn Rulebook.is_empty_on(self, number: Text, day: Day) -> Bool {
  @has_rule_on(number, day) and not @has_content_on(number, day)
}

spec fn Rulebook.has_content_on(self, number: Text, day: Day) -> Bool {
  any piece in @pieces {
    @is_content_of(piece, number) and @passages.is_in_force(piece.passage, day)
  }
}

spec fn Rulebook.is_content_of(self, piece: Piece, number: Text) -> Bool {
  ids = @rules.get(number) else return false
  match piece.content {
    :words(words) => not words.is_blank() and @passages.is_within(piece.passage, ids)
    :reference(_, _) => @passages.is_within(piece.passage, ids)
    :heading(_) =>
      @passages.all.get(piece.passage)?.parent is some(parent) and @passages.is_within(parent, ids)
    :choice_start(_) | :version_start(_) | :choice_end(_) => false
  }
}

// Returns the days on which each rule is in force with nothing in it.
pub fn Rulebook.empty_days_of_rules(self) -> Map<Text, Days> {
  claim every number: Text {
    every day: Day { has_day(result, number, day) == @is_empty_on(number, day) }
  }

  var found = @days_of_wordless_versions()
  spec wordless = found
  for at, piece in @pieces {
    invariant every number: Text {
      every day: Day {
        has_day(found, number, day)
          == (has_day(wordless, number, day)
            and not any i in 0..at { @fills(@pieces[i], number, day) })
      }
    }

    number = @rule_filled_by(piece) else continue
    edit left = found.get(number) else continue
    left = left.difference(@in_force[piece.passage])
  }

  prove every number: Text {
    every day: Day {
      @has_content_on(number, day) == any piece in @pieces { @fills(piece, number, day) }
    }
  } by {
    innermost_rules_are_enough(self, number, day)
  }

  found
}

// Only these days can be empty. Few rules have any, so starting from them saves most of the work.
fn Rulebook.days_of_wordless_versions(self) -> Map<Text, Days> {
  claim every number: Text {
    every day: Day {
      if has_day(result, number, day) {
        @has_rule_on(number, day)
      } else {
        not @is_empty_on(number, day)
      }
    }
  }

  var has_words = List.filled(@passages.all.size, false)
  for piece in @pieces {
    invariant has_words.size == @passages.all.size
    invariant every id in 0..has_words.size {
      if has_words[id] {
        any done in @pieces {
          done.passage == id and done.content is :words(words) and not words.is_blank()
        }
      }
    }

    if piece.content is :words(words) and not words.is_blank() { has_words[piece.passage] = true }
  }

  var found = Map<Text, Days>()
  for number, ids in @rules {
    invariant every done: Text {
      every day: Day {
        if has_day(found, done, day) {
          @has_rule_on(done, day)
        } else {
          _rest.has(done) or not @is_empty_on(done, day)
        }
      }
    }

    prove every id in ids {
      every day: Day {
        if has_words[id] and @passages.is_in_force(id, day) { @has_content_on(number, day) }
      }
    } by {
      prove @passages.is_within(id, ids)
    }

    wordless = ids.filter(id => not has_words[id])
    prove every day: Day {
      if @is_empty_on(number, day) {
        any id in wordless { @in_force[id].includes(day) }
      }
    }

    if not wordless.is_empty() {
      found[number] = days.union_of(wordless.map(id => @in_force[id]))
    }
  }

  found
}

spec fn has_day(by_rule: Map<Text, Days>, number: Text, day: Day) -> Bool {
  by_rule.get(number) is some(found) and found.includes(day)
}

// Only the innermost rule counts, since that one's heading fills the rule around it.
fn Rulebook.rule_filled_by(self, piece: Piece) -> Str? {
  holder = match piece.content {
    :words(words) => if words.is_blank() { return none } else { piece.passage }
    :reference(_, _) => piece.passage
    :heading(_) => try @passages.all[piece.passage].parent
    :choice_start(_) | :version_start(_) | :choice_end(_) => return none
  }

  @places[holder].rule
}

spec fn Rulebook.fills(self, piece: Piece, number: Text, day: Day) -> Bool {
  @passages.is_in_force(piece.passage, day) and @rule_filled_by(piece) == number
}

proof fn innermost_rules_are_enough(book: Rulebook, number: Text, day: Day) {
  claim book.has_content_on(number, day)
    == any piece in book.pieces { book.fills(piece, number, day) }

  prove every id: PassageId { book.is_placed_rightly(id, number, day) } by {
    placed_rightly(book, id, number, day)
  }
}

// A passage that's placed in a rule is inside it. One that's inside it and in force is either
// placed in it, or is in an inner rule whose heading fills it.
spec fn Rulebook.is_placed_rightly(self, id: PassageId, number: Text, day: Day) -> Bool {
  if id >= @places.size { return true }
  is_inside = @rules.get(number) is some(ids) and @passages.is_within(id, ids)
  if @places[id].rule == number { return is_inside }
  not (is_inside and @passages.is_in_force(id, day))
    or any piece in @pieces { @fills(piece, number, day) }
}

proof fn placed_rightly(book: Rulebook, id: PassageId, number: Text, day: Day) {
  claim book.is_placed_rightly(id, number, day)
  decreases id

  if id < book.passages.all.size and book.passages.all[id].parent is some(parent) {
    placed_rightly(book, parent, number, day)
  }
}
