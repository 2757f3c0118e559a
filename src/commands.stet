// What each command answers. Nothing here reads or prints.
import ./days { Day, day_text }
import ./passages { PassageId }
import ./rulebook { Rulebook }
import ./wording

// `warnings` are for standard error, so that the output is only the rulebook's wording.
pub data Answer { output: Text = "", warnings: List<Text> = [] }

pub data UnknownRule { number: Text }

pub fn show(book: Rulebook, day: Day, rule: Str?) -> Answer {
  tops = if rule is some(number) { versions_of(book, number) } else { [rulebook.whole_book] }
  text = wording.text_on(book, wording.scope_of(book, tops), day)

  var answer = Answer {}
  if not text.is_empty() { answer.output = "{text}\n" }
  if rule is some(number) and not tops.any(top => book.in_force[top].has(day)) {
    answer.warnings.push("rule {number} is not in force on {day_text(day)}")
  }

  answer
}

fn versions_of(book: Rulebook, number: Str) -> List<PassageId> {
  book.rules.get(number) else fail UnknownRule { number }
}
