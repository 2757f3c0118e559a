// The list of notices, which says when each one has effect.
import scan
import unicode
import ./days { Day, Days, Period, day_text }

// A later notice that moved one of a notice's days.
pub data Move { moved_by: Text, was: Day }

pub type Notice {
  pub readonly id: Text,
  pub readonly title: Text,
  // Its starting day and any expiry, after every postponement and extension. Only a trial's end.
  pub readonly period: Period,
  pub readonly effect: Days,  // the days on which it has effect
  pub readonly postponements: List<Move> = [],
  pub readonly extensions: List<Move> = [],
}

pub type Notices = Map<Text, Notice>

table Refusal  | message: Str {
  not_later    | "the new day has to be later than the one that it replaces"
  not_a_trial  | "only a trial has an expiry to move"
  no_days_left | "the trial would expire before it had a day in force"
}

fn Notice.new(id: Str, title: Str, period: Period) -> Notice {
  claim every day: Day { result.effect.includes(day) == period.has(day) }

  Notice { id, title, period, effect: period.days() }
}

fn Notice.postpone(edit self, moved_by: Str, start: Day) {
  claim succeeds == (start > old @period.from and (old @period).has(start))

  // It loses exactly the days before its new one, so a trial keeps its expiry.
  claim if succeeds {
    every day: Day {
      @effect.includes(day) == ((old @effect).includes(day) and day >= start)
    }
  }

  if start <= @period.from { fail Refusal.not_later }
  if @period.until is some(expiry) and expiry <= start { fail Refusal.no_days_left }
  @postponements.push(Move { moved_by, was: @period.from })
  @period = Period { from: start, until: @period.until }
  @effect = @period.days()
}

fn Notice.extend(edit self, moved_by: Str, expiry: Day) {
  claim succeeds == (old @period.until is some(was) and expiry > was)
  claim if succeeds {
    every day: Day { @effect.includes(day) == (old @period.from <= day < expiry) }
  }

  was = @period.until else fail Refusal.not_a_trial
  if expiry <= was { fail Refusal.not_later }
  @extensions.push(Move { moved_by, was })
  @period = Period { from: @period.from, until: expiry }
  @effect.set_from(was, true)
  @effect.set_from(expiry, false)
}

// Says what happens to the notice on a day when it takes effect or expires.
pub fn Notice.event_text(self, day: Day) -> Text {
  (event, verb, moves) = if @period.until == day {
    ("expires", "extended", @extensions[..])
  } else if @period.until is none {
    ("takes effect", "postponed", @postponements[..])
  } else {
    ("takes effect as a trial", "postponed", @postponements[..])
  }

  var text = "{@id} {event}"
  for move in moves {
    text.add(", {verb} from {day_text(move.was)} by {move.moved_by}")
  }

  if not @title.is_empty() { text.add(": {@title}") }
  text
}

// Reads a notice's name or a rule's number, which is empty if none comes next.
pub fn eat_name(edit input: scan.Scanner) -> Text {
  input.skip_while(blanks)
  start = input.offset()
  name = input.eat_until_one_of(name_enders)

  // A no-break space looks like the end of the name, so it can't pass as a part of it.
  for (at, c) in unicode.char_indices(name) {
    if c.is_space() {
      code = Int(c).hex(4).upper_ascii()
      fail input.error_at(
        start + at,
        "U+{code} is whitespace, but words here are separated by spaces or tabs",
      )
    }
  }

  name
}

pub const blanks = ascii_set(" \t")
const name_enders = ascii_set(" \t\r\n:,|\{}\\")

// Later lines act on what earlier lines have said, so a notice can be postponed again and again.
pub fn parse(text: Str) -> Notices {
  var input = scan.new(text, scan.Comments { line: "#" }), notices = Notices()
  while input.skip_to_token() is not none { parse_line(edit input, edit notices) }
  notices
}

fn parse_line(edit input: scan.Scanner, edit notices: Notices) {
  line_start = input.offset()
  id = eat_name(edit input)
  if id.is_empty() { fail input.error("expected a notice's name") }

  input.skip_while(blanks)
  verb_start = input.offset()
  verb = eat_name(edit input)
  match verb {
    "effective" | "trial" => {
      if notices.has(id) { fail input.error_at(line_start, "{id} already has a date") }
      from = parse_day(edit input)
      until = if verb == "trial" { parse_day_after(edit input, "until") } else { none }
      if until is some(expiry) and expiry <= from {
        fail input.error_at(line_start, Refusal.no_days_left.message)
      }

      notices[id] = Notice.new(id, parse_title(edit input), Period { from, until })
    }
    "postpones" | "extends" => {
      target = eat_name(edit input)
      if target.is_empty() { fail input.error("expected a notice's name") }
      edit notice = notices.get(target)
        else fail input.error_at(line_start, "no earlier line gives {target} a date")

      // A move that's refused may have changed the expiry already.
      was = notice.period
      parse_move(
        edit input,
        edit notice,
        id,
        is_postponement: verb == "postpones",
      ) catch Refusal(refusal) {
        fail input.error_at(line_start, "{refusal.message}: {target} has effect {was.text()}")
      }

      _ = parse_title(edit input)
    }
    else => fail input.error_at(verb_start, "expected effective, trial, postpones or extends")
  }
}

fn parse_move(edit input: scan.Scanner, edit notice: Notice, id: Str, is_postponement: Bool) {
  if not is_postponement {
    return notice.extend(id, parse_day_after(edit input, "until"))
  }

  start = parse_day_after(edit input, "to")

  // The expiry moves first, since the new start may be past the old one.
  if not is_at_title(edit input) { notice.extend(id, parse_day_after(edit input, "until")) }
  notice.postpone(id, start)
}

fn parse_day_after(edit input: scan.Scanner, keyword: Str) -> Day {
  input.skip_while(blanks)
  start = input.offset()
  if eat_name(edit input) != keyword { fail input.error_at(start, "expected '{keyword}'") }
  parse_day(edit input)
}

fn parse_day(edit input: scan.Scanner) -> Day {
  input.skip_while(blanks)
  start = input.offset()
  days.parse_day(eat_name(edit input))
    else fail input.error_at(start, "expected a real date, written as YYYY-MM-DD")
}

// Whether all that's left of the line is its title, which is optional.
fn is_at_title(edit input: scan.Scanner) -> Bool {
  input.skip_while(blanks)
  input.peek_byte() is none | some(':' | '\n')
}

fn parse_title(edit input: scan.Scanner) -> Text {
  if not is_at_title(edit input) {
    fail input.error("expected ': TITLE' or the end of the line")
  }

  _ = input.eat(":")
  input.eat_until('\n').trim()
}
