// The list of notices, which says when each one has effect.
import scan
import ./days { Day, Days, Period, day_text }
import ./syntax { blanks, eat_name }

// A later notice that moved one of a notice's days.
pub data Move { moved_by: Text, was: Day }

// `gives_effect` says whether the notice that's acted on has effect on the act's day.
pub table ActKind | participle: Str | gives_effect: Bool {
  suspension      | "suspended"     | false
  resumption      | "resumed"       | true
  withdrawal      | "withdrawn"     | false
  adoption        | "adopted"       | true
}

// A line that changes a notice's effect from its day onward.
pub data Act { kind: ActKind, day: Day, made_by: Text }

// A notice's days are told in five ways. The first is the answer, and the others explain it.
// - `effect` has the days on which it really has effect. Passages go by this.
// - `period` has the days that its first line gave it, as postponed and extended. Acts leave it
//   alone, since a history tells of a trial as one even after it's adopted.
// - `expiry` is the end of `period` as the next line sees it, so an adopted trial has none.
// - `is_planned_on` is `period` and every day from an adoption onward. That's what `effect` would
//   be if no line suspended, resumed or withdrew it.
// - `is_due_on` is what the lines so far leave for the future: the days from its start up to any
//   `expiry`, or none if it's suspended or withdrawn. It's the same as `effect` from the last act
//   onward.
pub type Notice {
  pub readonly id: Text,
  pub readonly title: Text,
  pub readonly period: Period,
  pub readonly effect: Days,
  pub readonly postponements: List<Move> = [],
  pub readonly extensions: List<Move> = [],
  pub readonly acts: List<Act> = [],  // in order of their days
  pub readonly adoption: Act? = none,
}
  // The acts are in order, none follows a withdrawal, and `adoption` is the one that adopted a
  // trial. So a new line can be judged by `adoption` and the last act alone.
  claim every j in 0..@acts.size {
    every i in 0..j { @acts[i].day < @acts[j].day }
  }
  claim every i in 1..@acts.size { @acts[i - 1].kind != :withdrawal }
  claim every act in @acts {
    if act.kind == :adoption { @adoption == act }
  }
  claim if @adoption is some(act) {
    @acts.has(act) and act.kind == :adoption and @period.until is not none
  }

  // The last act falls between its start and its expiry, though a withdrawal may come earlier. From
  // then on it has just the days that it's due. So a new line adds or takes away just the days that
  // `postpone`, `extend` and `apply` claim, and a withdrawn notice never comes back.
  claim if @acts.last() is some(last) and last.kind != :withdrawal { last.day >= @period.from }
  claim if @acts.last() is some(last) { not @has_expired(last.day) }
  claim every day: Day {
    if @acts.last() is not some(last) or day >= last.day {
      @effect.includes(day) == @is_due_on(day)
    }
  }

  // It has no effect before its start, each act holds on its day, and on other days it only starts
  // or stops as it's dated. So `reason_on` can give a history the true reason for each change.
  claim every day: Day {
    if day < @period.from { not @effect.includes(day) }
  }
  claim every act in @acts { @effect.includes(act.day) == act.kind.gives_effect }
  claim every day: Day {
    if not any act in @acts { act.day == day } { @changes_as_dated(day) }
  }

  // It only has effect on planned days, and has them all unless it's been suspended or withdrawn.
  // stays.stet relies on this, to find the days that a passage could have had.
  claim every day: Day {
    if @effect.includes(day) { @is_planned_on(day) }
  }
  claim every day: Day {
    if @is_planned_on(day) and every act in @acts { act.kind == :adoption } {
      @effect.includes(day)
    }
  }

fn Notice.expiry(self) -> Day? {
  if @adoption is none { @period.until } else { none }
}

fn Notice.has_expired(self, day: Day) -> Bool { @expiry() is some(expiry) and expiry <= day }

fn Notice.is_suspended(self) -> Bool { @acts.last()?.kind == :suspension }

fn Notice.is_withdrawn(self) -> Bool { @acts.last()?.kind == :withdrawal }

// Whether it would have effect if no line suspended, resumed or withdrew it.
pub spec fn Notice.is_planned_on(self, day: Day) -> Bool {
  @period.has(day) or (@adoption is some(act) and day >= act.day)
}

pub fn Notice.planned_days(self) -> Days {
  claim every day: Day { result.includes(day) == @is_planned_on(day) }

  var planned = @period.days()
  if @adoption is some(act) { planned.set_from(act.day, true) }
  planned
}

// Whether it has effect on a day after which no line acts on it.
spec fn Notice.is_due_on(self, day: Day) -> Bool {
  day >= @period.from and not (@has_expired(day) or @is_suspended() or @is_withdrawn())
}

// With no line for the day, it can only start on its starting day, and only stop by expiring.
spec fn Notice.changes_as_dated(self, day: Day) -> Bool {
  (not @effect.starts_on(day) or day == @period.from)
    and (not @effect.stops_on(day) or @expires_on(day))
}

spec fn Notice.expires_on(self, day: Day) -> Bool {
  @period.until == day and (@adoption is not some(adoption) or day < adoption.day)
}

pub type Notices = Map<Text, Notice>

table Refusal   | message: Str {
  not_later     | "the new day has to be later than the one that it replaces"
  not_a_trial   | "only a trial has an expiry to move"
  no_days_left  | "the trial would expire before it had a day in force"
  too_late      | "a notice can't be postponed once it's been suspended, withdrawn or adopted"
  out_of_order  | "the day has to be later than that of the last line that acted on the notice"
  no_effect     | "a notice can only be suspended on a day when it has effect"
  not_suspended | "only a suspended notice can be resumed"
  expired       | "the trial has expired by that day"
  withdrawn     | "no line can act on a notice that's withdrawn"
  not_adoptable | "only a trial can be adopted"
  not_started   | "a trial can only be adopted after its starting day"
}

fn Notice.new(id: Str, title: Str, period: Period) -> Notice {
  claim every day: Day { result.effect.includes(day) == period.has(day) }

  Notice { id, title, period, effect: period.days() }
}

fn Notice.postpone(edit self, moved_by: Str, start: Day) {
  claim succeeds == (old @acts.is_empty() and start > old @period.from and (old @period).has(start))

  // It loses exactly the days before its new one, so a trial keeps its expiry.
  claim if succeeds {
    every day: Day {
      @effect.includes(day) == ((old @effect).includes(day) and day >= start)
    }
  }

  if not @acts.is_empty() { fail Refusal.too_late }
  if start <= @period.from { fail Refusal.not_later }
  if @period.until is some(expiry) and expiry <= start { fail Refusal.no_days_left }
  @postponements.push(Move { moved_by, was: @period.from })
  @period = Period { from: start, until: @period.until }
  @effect = @period.days()
}

fn Notice.extend(edit self, moved_by: Str, expiry: Day) {
  claim succeeds == (old @expiry() is some(was) and expiry > was and not old @is_withdrawn())
  claim if succeeds { @period.from == old @period.from and @period.until == expiry }

  // It gains exactly the days between its two expiries, and none if it's suspended.
  claim if succeeds and old @expiry() is some(was) {
    every day: Day {
      @effect.includes(day)
        == ((old @effect).includes(day) or (was <= day < expiry and not old @is_suspended()))
    }
  }

  if @is_withdrawn() { fail Refusal.withdrawn }
  was = @expiry() else fail Refusal.not_a_trial
  if expiry <= was { fail Refusal.not_later }
  gains_days = not @is_suspended()
  @extensions.push(Move { moved_by, was })
  @period = Period { from: @period.from, until: expiry }
  @effect.set_from(was, gains_days)
  @effect.set_from(expiry, false)
}

fn Notice.refusal(self, act: Act) -> Refusal? {
  if @is_withdrawn() { return :withdrawn }
  if @acts.last() is some(last) and act.day <= last.day { return :out_of_order }
  match act.kind {
    :suspension if not @effect.has(act.day) => :no_effect
    :resumption if not @is_suspended() => :not_suspended
    :resumption | :withdrawal if @has_expired(act.day) => :expired
    :adoption if @expiry() is none => :not_adoptable
    :adoption if act.day <= @period.from => :not_started
    :suspension | :resumption | :withdrawal | :adoption => none
  }
}

// Whether the act may be the notice's next line.
spec fn Notice.can_take(self, act: Act) -> Bool {
  is_trial = @period.until is not none and not any earlier in @acts { earlier.kind == :adoption }
  is_expired_trial = is_trial and @period.until is some(expiry) and act.day >= expiry
  (every earlier in @acts { earlier.kind != :withdrawal and earlier.day < act.day })
    and match act.kind {
      :suspension => @effect.includes(act.day)
      :resumption =>
        @acts.last() is some(last) and last.kind == :suspension and not is_expired_trial
      :withdrawal => not is_expired_trial
      :adoption => is_trial and act.day > @period.from
    }
}

fn Notice.apply(edit self, take act: Act) {
  claim succeeds == (old self).can_take(act)
  claim @period == old @period and @acts == if succeeds { old @acts + [act] } else { old @acts }

  // Nothing changes before the line's day.
  claim every day: Day {
    if day < act.day { @effect.includes(day) == (old @effect).includes(day) }
  }

  claim if succeeds {
    every day: Day {
      if day >= act.day {
        @effect.includes(day) == match act.kind {
          :suspension | :withdrawal => false
          :resumption => not (old self).has_expired(day)
          :adoption => true
        }
      }
    }
  }

  if @refusal(act) is some(refusal) { fail refusal }
  until = if act.kind == :resumption { @expiry() } else { none }
  @effect.set_from(act.day, act.kind.gives_effect)
  if until is some(expiry) { @effect.set_from(expiry, false) }
  if act.kind == :adoption { @adoption = act }
  @acts.push(act)
}

// Why a notice starts or stops having effect.
type Reason = takes_effect | expires | act(Act)

fn Notice.reason_on(self, day: Day) -> Reason {
  require @effect.changes_on(day)
  claim match result {
    :takes_effect => @effect.starts_on(day) and day == @period.from
    :expires => @effect.stops_on(day) and @expires_on(day)
    :act(act) => @acts.has(act)
      and act.day == day
      and if act.kind is :resumption | :adoption {
        @effect.starts_on(day)
      } else {
        @effect.stops_on(day)
      }
  }

  if @acts.get(@acts.partition_point(act => act.day < day)) is some(act) and act.day == day {
    return :act(act)
  }

  if day == @period.from { :takes_effect } else { :expires }
}

// Says what happens to the notice on a day when it starts or stops having effect.
pub fn Notice.event_text(self, day: Day) -> Text {
  event = match @reason_on(day) {
    :takes_effect => {
      manner = if @period.until is none { "" } else { " as a trial" }
      adoption = if @adoption is some(act) { ", {act.text()}" } else { "" }
      "takes effect{manner}{moves_text("postponed", @postponements)}{adoption}"
    }
    :expires => "expires{moves_text("extended", @extensions)}"
    :act(act) => "is {act.kind.participle} by {act.made_by}"
  }

  if @title.is_empty() { "{@id} {event}" } else { "{@id} {event}: {@title}" }
}

fn moves_text(participle: Str, moves: [Move]) -> Text {
  moves.map(move => ", {participle} from {day_text(move.was)} by {move.moved_by}").join("")
}

fn Act.text(self) -> Text { "{@kind.participle} on {day_text(@day)} by {@made_by}" }

// For a refusal, says what the earlier lines made of the notice. They gave it `period`.
fn Notice.standing_text(self, period: Period) -> Text {
  last = @acts.last() else return "{@id} has effect {period.text()}"
  "{@id} was to have effect {period.text()}, and was {last.text()}"
}

// Later lines act on what earlier lines have said, so a notice can be postponed again and again.
pub fn parse(text: Str) -> Notices {
  var input = scan.new(text, scan.Comments { line: "#" }), notices = Notices()
  while input.skip_to_token() is not none { parse_line(edit input, edit notices) }
  notices
}

// A line's second word, which says what it does.
type Verb = effective | trial | postpones | extends | suspends | resumes | withdraws | adopts

// Where a line starts, and the notice that it belongs to, which is its first word.
type LineStart { offset: Size, id: Text }

fn parse_line(edit input: scan.Scanner, edit notices: Notices) {
  line = LineStart { offset: input.offset(), id: parse_name(edit input) }
  match parse_verb(edit input) {
    :effective => parse_new_notice(edit input, edit notices, line, is_trial: false)
    :trial => parse_new_notice(edit input, edit notices, line, is_trial: true)
    :postpones => parse_change(edit input, edit notices, line, parse_postponement)
    :extends => parse_change(edit input, edit notices, line, parse_extension)
    :suspends => parse_act(edit input, edit notices, line, :suspension)
    :resumes => parse_act(edit input, edit notices, line, :resumption)
    :withdraws => parse_act(edit input, edit notices, line, :withdrawal)
    :adopts => parse_act(edit input, edit notices, line, :adoption)
  }
}

fn parse_new_notice(
  edit input: scan.Scanner,
  edit notices: Notices,
  line: LineStart,
  is_trial: Bool,
) {
  if notices.has(line.id) {
    fail input.error_at(line.offset, "{line.id} already has a date")
  }

  from = parse_day(edit input)
  until = if is_trial { parse_day_after(edit input, "until") } else { none }
  if until is some(expiry) and expiry <= from {
    fail input.error_at(line.offset, Refusal.no_days_left.message)
  }

  notices[line.id] = Notice.new(line.id, parse_title(edit input), Period { from, until })
}

// Reads which notice the line changes, and then has `change` read the days and apply them to it.
fn parse_change(
  edit input: scan.Scanner,
  edit notices: Notices,
  line: LineStart,
  change: fn(edit scan.Scanner, edit Notice, Str) fails scan.ParseError | Refusal,
) {
  target = parse_name(edit input)
  edit notice = notices.get(target)
    else fail input.error_at(line.offset, "no earlier line gives {target} a date")

  // A move that's refused may have changed the expiry already.
  was = notice.period
  change(edit input, edit notice, line.id) catch Refusal(refusal) {
    fail input.error_at(line.offset, "{refusal.message}: {notice.standing_text(was)}")
  }

  _ = parse_title(edit input)
}

fn parse_postponement(edit input: scan.Scanner, edit notice: Notice, moved_by: Str) {
  start = parse_day_after(edit input, "to")

  // The expiry moves first, since the new start may be past the old one.
  if not is_at_title(edit input) { parse_extension(edit input, edit notice, moved_by) }
  notice.postpone(moved_by, start)
}

fn parse_extension(edit input: scan.Scanner, edit notice: Notice, moved_by: Str) {
  notice.extend(moved_by, parse_day_after(edit input, "until"))
}

fn parse_act(edit input: scan.Scanner, edit notices: Notices, line: LineStart, kind: ActKind) {
  parse_change(edit input, edit notices, line, (edit rest, edit notice, made_by) => {
    notice.apply(Act { kind, day: parse_day_after(edit rest, "on"), made_by })
  })
}

fn parse_name(edit input: scan.Scanner) -> Text {
  name = eat_name(edit input)
  if name.is_empty() { fail input.error("expected a notice's name") }
  name
}

fn parse_verb(edit input: scan.Scanner) -> Verb {
  input.skip_while(blanks)
  start = input.offset()
  Verb.from_name(eat_name(edit input)) else {
    others = Verb.all[..Verb.all.size - 1].map(verb => verb.name).join(", ")
    fail input.error_at(start, "expected {others} or {Verb.all[Verb.all.size - 1].name}")
  }
}

fn parse_day_after(edit input: scan.Scanner, keyword: Str) -> Day {
  input.skip_while(blanks)
  start = input.offset()
  if eat_name(edit input) != keyword { fail input.error_at(start, "expected '{keyword}'") }
  parse_day(edit input)
}

fn parse_day(edit input: scan.Scanner) -> Day {
  input.skip_while(blanks)
  start = input.offset()
  days.parse_day(eat_name(edit input))
    else fail input.error_at(start, "expected a real date, written as YYYY-MM-DD")
}

// Whether all that's left of the line is its title, which is optional.
fn is_at_title(edit input: scan.Scanner) -> Bool {
  input.skip_while(blanks)
  input.peek_byte() is none | some(':' | '\n')
}

fn parse_title(edit input: scan.Scanner) -> Text {
  if not is_at_title(edit input) {
    fail input.error("expected ': TITLE' or the end of the line")
  }

  _ = input.eat(":")
  input.eat_until('\n').trim()
}

// No later line brings a withdrawn notice back.
pub proof fn stays_withdrawn(notice: Notice, act: Act, day: Day) {
  require notice.acts.has(act) and act.kind == :withdrawal and day >= act.day
  claim not notice.effect.includes(day)
}
