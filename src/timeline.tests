// A model of one notice, from the README's words. It answers for one day at a time by searching the
// notice's lines, and shares no code with notices.stet. Its days are those of January 2020.

pub fn date(day: Int) -> Text { "2020-01-{day.zero_pad(2)}" }

pub table Change | keyword: Str | made_by: Str {
  postpones      | "to"         | "p"
  extends        | "until"      | "x"
  suspends       | "on"         | "s"
  resumes        | "on"         | "r"
  withdraws      | "on"         | "w"
  adopts         | "on"         | "m"
}

pub data Line { change: Change, day: Int }

// `start` and `expiry` are the days that it was first given.
pub data Timeline { start: Int, expiry: Int?, lines: List<Line> = [] }

pub fn Line.text(self, name: Str) -> Text {
  "{@change.made_by} {@change.name} {name} {@change.keyword} {date(@day)}\n"
}

pub fn Timeline.text(self, name: Str) -> Text {
  first = match @expiry {
    some(expiry) => "{name} trial {date(@start)} until {date(expiry)}\n"
    none => "{name} effective {date(@start)}\n"
  }

  first + @lines.map(line => line.text(name)).join("")
}

pub fn Timeline.without_stays(self) -> Timeline {
  Timeline {
    ..self,
    lines: @lines.filter(line => line.change is not :suspends | :resumes | :withdraws),
  }
}

fn Timeline.last_day_of(self, change: Change) -> Int? {
  @lines.last_where(line => line.change == change)?.day
}

fn Timeline.final_start(self) -> Int { @last_day_of(:postpones) else @start }

fn Timeline.has_come(self, change: Change, day: Int) -> Bool {
  @lines.any(line => line.change == change and line.day <= day)
}

fn Timeline.is_suspended(self, day: Int) -> Bool {
  @lines.last_where(
    line => line.change is :suspends | :resumes | :adopts and line.day <= day
  )?.change == :suspends
}

fn Timeline.has_expired(self, day: Int) -> Bool {
  (@last_day_of(:extends) else @expiry) is some(expiry)
    and expiry <= day
    and not @has_come(:adopts, day)
}

pub fn Timeline.has_effect(self, day: Int) -> Bool {
  day >= @final_start()
    and not (@has_expired(day) or @is_suspended(day) or @has_come(:withdraws, day))
}

// Whether this may be its next line.
pub fn Timeline.allows(self, next: Line) -> Bool {
  day = next.day
  acts = @lines.filter(line => line.change.keyword == "on")
  is_trial = @expiry is not none and @last_day_of(:adopts) is none
  if @last_day_of(:withdraws) is not none or acts.any(act => act.day >= day) { return false }
  match next.change {
    :postpones => acts.is_empty() and day > @final_start() and not @has_expired(day)
    :extends => is_trial and @has_expired(day - 1)
    :suspends => @has_effect(day)
    :resumes => @is_suspended(day) and not @has_expired(day)
    :withdraws => not @has_expired(day)
    :adopts => is_trial and day > @final_start()
  }
}

// Says what happens to it on a day, if it starts or stops having effect.
pub fn Timeline.event_on(self, day: Int) -> Text? {
  if @has_effect(day) == @has_effect(day - 1) { return none }
  if @has_effect(day) and day == @final_start() {
    manner = if @expiry is none { "" } else { " as a trial" }
    adoption = @last_day_of(:adopts).map(on => ", adopted on {date(on)} by m") else ""
    return "takes effect{manner}{@moves_text(:postpones, @start)}{adoption}"
  }

  if @has_expired(day) and @expiry is some(first) { return "expires{@moves_text(:extends, first)}" }
  if @has_come(:withdraws, day) { return "is withdrawn by w" }
  if @is_suspended(day) { return "is suspended by s" }
  if @last_day_of(:adopts) == day { "is adopted by m" } else { "is resumed by r" }
}

fn Timeline.moves_text(self, change: Change, first: Int) -> Text {
  verb = if change == :postpones { "postponed" } else { "extended" }
  var text = "", was = first
  for line in @lines.filter(line => line.change == change) {
    text.add(", {verb} from {date(was)} by {change.made_by}")
    was = line.day
  }

  text
}
