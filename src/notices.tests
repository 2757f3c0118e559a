import ./helpers { refusal_of }
import ./timeline { Change, Line, Timeline, date }

fn effect_of(id: Str, list: Str) -> Text {
  notices = parse(list)
  notice = notices.get(id) else panic("the test dates this notice")
  notice.effect.periods().map(period => period.text()).join(", ")
}

const base = "N1 effective 2021-03-01\nT1 trial 2022-01-10 until 2022-07-11\n"

test "a list has comments, blank lines and titles" {
  notices =
    parse("# Notices\n\n  N/21(a) effective 2021-03-01 : Lots: # of them \nN2 effective 9999-12-31")
  expect notices.keys() == ["N/21(a)", "N2"]
  expect notices.values().map(notice => notice.title) == ["Lots: # of them", ""]
  expect parse("").is_empty()
}

test "a notice lasts, and a trial expires" {
  expect effect_of("N1", base) == "from 2021-03-01 onward"
  expect effect_of("T1", base) == "from 2022-01-10 until 2022-07-11 (182 days)"
}

test "the last of several postponements stands" {
  list = base + "P1 postpones N1 to 2021-04-01: Not ready\nP2 postpones N1 to 2021-06-01"
  expect effect_of("N1", list) == "from 2021-06-01 onward"
}

test "a postponed trial keeps its expiry, unless it's given a new one" {
  expect effect_of("T1", base + "P postpones T1 to 2022-07-10")
    == "from 2022-07-10 until 2022-07-11 (1 day)"
  expect effect_of("T1", base + "P postpones T1 to 2022-08-01 until 2022-09-01")
    == "from 2022-08-01 until 2022-09-01 (31 days)"
}

test "one notice can have a date of its own, and move several others" {
  list =
    base + "X effective 2021-02-01\nX postpones N1 to 2021-04-01\nX extends T1 until 2023-01-10"
  expect effect_of("X", list) == "from 2021-02-01 onward"
  expect effect_of("N1", list) == "from 2021-04-01 onward"
  expect effect_of("T1", list) == "from 2022-01-10 until 2023-01-10 (365 days)"
}

test "every move of a trial is remembered, on the day that it moved" {
  notices =
    parse(base + "X extends T1 until 2022-08-01\nP postpones T1 to 2022-02-01 until 2022-09-01")
  trial = notices.get("T1") else panic("the test dates this notice")
  expect trial.event_text(trial.period.from)
    == "T1 takes effect as a trial, postponed from 2022-01-10 by P"
  expect trial.event_text(trial.period.until else panic("a trial expires"))
    == "T1 expires, extended from 2022-07-11 by X, extended from 2022-08-01 by P"
}

test "tabs separate words as spaces do" {
  expect effect_of("N", "\tN\teffective\t2021-03-01\t") == "from 2021-03-01 onward"
}

test "a name can't hold markup" {
  symbol = each(":", ",", "|", "\{", "}", "\\")
  expect refusal_of(list: "N{symbol}1 effective 2021-03-01")
    == "1:2: expected effective, trial, postpones, extends, suspends, resumes, withdraws or adopts"
}

test "a date that's left over after a move is refused, and not ignored" {
  expect refusal_of(list: base + "P extends T1 until 2023-01-01 2024-01-01")
    == "3:31: expected ': TITLE' or the end of the line"
  expect refusal_of(list: base + "P postpones T1 to 2022-02-01 until 2023-01-01 2024-01-01")
    == "3:47: expected ': TITLE' or the end of the line"
  expect refusal_of(list: base + "P postpones N1 to 2022-02-01 2024-01-01")
    == "3:30: expected 'until'"
}

test "a line that can't be read is refused" {
  expect refusal_of(list: ": x") == "1:1: expected a notice's name"
  expect refusal_of(list: "N starts 2021-01-01")
    == "1:3: expected effective, trial, postpones, extends, suspends, resumes, withdraws or adopts"
  expect refusal_of(list: "N effective 2021-02-29")
    == "1:13: expected a real date, written as YYYY-MM-DD"
  expect refusal_of(list: "N effective\n2021-02-28")
    == "1:12: expected a real date, written as YYYY-MM-DD"
  expect refusal_of(list: "T trial 2021-01-01") == "1:19: expected 'until'"
  expect refusal_of(list: "N effective 2021-01-01 until 2022-01-01")
    == "1:24: expected ': TITLE' or the end of the line"
  expect refusal_of(list: base + "P postpones") == "3:12: expected a notice's name"
  expect refusal_of(list: base + "P postpones N1 2022-01-01") == "3:16: expected 'to'"
}

test "dates that contradict each other are refused" {
  expect refusal_of(list: base + "N1 effective 2021-03-02") == "3:1: N1 already has a date"
  expect refusal_of(list: "P postpones N1 to 2022-01-01\n" + base)
    == "1:1: no earlier line gives N1 a date"
  expect refusal_of(list: "T trial 2021-01-01 until 2021-01-01")
    == "1:1: the trial would expire before it had a day in force"

  notice = "N1 has effect from 2021-03-01 onward"
  trial = "T1 has effect from 2022-01-10 until 2022-07-11 (182 days)"
  expect refusal_of(list: base + "P postpones N1 to 2021-03-01")
    == "3:1: {Refusal.not_later.message}: {notice}"
  expect refusal_of(list: base + "P extends N1 until 2030-01-01")
    == "3:1: {Refusal.not_a_trial.message}: {notice}"
  expect refusal_of(list: base + "P extends T1 until 2022-07-11")
    == "3:1: {Refusal.not_later.message}: {trial}"
  expect refusal_of(list: base + "P postpones T1 to 2022-07-11")
    == "3:1: {Refusal.no_days_left.message}: {trial}"
}

test "a refusal quotes no date from the line that it refuses" {
  trial = "T1 has effect from 2022-01-10 until 2022-07-11 (182 days)"
  expect refusal_of(list: base + "P postpones T1 to 2022-01-01 until 2023-01-01")
    == "3:1: {Refusal.not_later.message}: {trial}"
  expect refusal_of(list: base + "P postpones T1 to 2023-01-01 until 2023-01-01")
    == "3:1: {Refusal.no_days_left.message}: {trial}"
}

test "a notice can postpone itself" {
  expect effect_of("N1", base + "N1 postpones N1 to 2021-04-01") == "from 2021-04-01 onward"
}

test "a suspended notice has no effect until it's resumed" {
  suspended = base + "S suspends N1 on 2021-04-01: Stayed on appeal\n"
  expect effect_of("N1", suspended) == "from 2021-03-01 until 2021-04-01 (31 days)"
  expect effect_of("N1", suspended + "R resumes N1 on 2021-04-02")
    == "from 2021-03-01 until 2021-04-01 (31 days), from 2021-04-02 onward"
  expect effect_of("N1", base + "S suspends N1 on 2021-03-01") == ""
}

test "a resumed trial keeps its expiry, and an extension doesn't resume one" {
  suspended = base + "S suspends T1 on 2022-01-10\n"
  extension = "X extends T1 until 2022-07-13\n"
  resumption = "R resumes T1 on 2022-07-10\n"
  expect effect_of("T1", suspended + resumption) == "from 2022-07-10 until 2022-07-11 (1 day)"
  expect effect_of("T1", suspended + extension) == ""
  expect effect_of("T1", suspended + each(extension + resumption, resumption + extension))
    == "from 2022-07-10 until 2022-07-13 (3 days)"
}

test "a suspension or a resumption that makes no sense is refused" {
  expect refusal_of(list: "S suspends N1 on 2022-01-01\n" + base)
    == "1:1: no earlier line gives N1 a date"
  expect refusal_of(list: base + "S suspends N1 2022-01-01") == "3:15: expected 'on'"
  expect refusal_of(list: base + "S suspends N1 on 2022-01-01 until 2022-02-01")
    == "3:29: expected ': TITLE' or the end of the line"

  trial = "T1 has effect from 2022-01-10 until 2022-07-11 (182 days)"
  expect refusal_of(list: base + "S suspends T1 on {each("2022-01-09", "2022-07-11")}")
    == "3:1: {Refusal.no_effect.message}: {trial}"
  expect refusal_of(list: base + "R resumes T1 on 2022-02-01")
    == "3:1: {Refusal.not_suspended.message}: {trial}"
}

test "a line that contradicts a suspension is refused, and told of it" {
  (line, refusal) = each(
    ("R resumes T1 on 2022-02-01", Refusal.out_of_order),
    ("R resumes T1 on 2022-07-11", Refusal.expired),
    ("R suspends T1 on 2022-03-01", Refusal.no_effect),
    ("P postpones T1 to 2022-01-20", Refusal.too_late),
    ("P postpones T1 to 2023-01-01 until 2024-01-01", Refusal.too_late),
  )
  trial = "T1 was to have effect from 2022-01-10 until 2022-07-11 (182 days)"
  expect refusal_of(list: base + "S suspends T1 on 2022-02-01\n{line}")
    == "4:1: {refusal.message}: {trial}, and was suspended on 2022-02-01 by S"
}

test "a withdrawn notice has no effect from that day, or ever if it hadn't started" {
  expect effect_of("N1", base + "W withdraws N1 on 2021-03-02: Called off")
    == "from 2021-03-01 until 2021-03-02 (1 day)"
  expect effect_of("N1", base + "W withdraws N1 on {each("2020-01-01", "2021-03-01")}") == ""
  expect effect_of("T1", base + "S suspends T1 on 2022-01-11\nW withdraws T1 on 2022-07-10")
    == "from 2022-01-10 until 2022-01-11 (1 day)"
}

test "what a notice did to others stands, though it's suspended or withdrawn" {
  own = "N1 extends T1 until 2022-08-01\nN1 suspends T1 on 2022-07-20\n"
  stop = "W {each("suspends", "withdraws")} N1 on 2021-03-01\n"
  expect effect_of("T1", base + each(own + stop, stop + own))
    == "from 2022-01-10 until 2022-07-20 (191 days)"
}

test "an expired trial can't be withdrawn, and nothing acts on a withdrawn one" {
  period = "from 2022-01-10 until 2022-07-11 (182 days)"
  expect refusal_of(list: base + "W withdraws T1 on 2022-07-11")
    == "3:1: {Refusal.expired.message}: T1 has effect {period}"

  line = each("extends T1 until", "suspends T1 on", "resumes T1 on", "withdraws T1 on")
  expect refusal_of(list: base + "W withdraws T1 on 2022-02-01\nX {line} 2022-08-01")
    == "4:1: {Refusal.withdrawn.message}: T1 was to have effect {period}, and was withdrawn on 2022-02-01 by W"
}

test "an adopted trial has no expiry, and the days that it had lost stay lost" {
  expect effect_of("T1", base + "P adopts T1 on {each("2022-01-11", "2022-07-11")}")
    == "from 2022-01-10 onward"
  expect effect_of("T1", base + "P adopts T1 on 2022-07-12")
    == "from 2022-01-10 until 2022-07-11 (182 days), from 2022-07-12 onward"
  expect effect_of("T1", base + "S suspends T1 on 2022-01-11\nP adopts T1 on 2022-02-01")
    == "from 2022-01-10 until 2022-01-11 (1 day), from 2022-02-01 onward"
}

test "an adopted trial can be suspended, resumed and withdrawn past its old expiry" {
  lines = """
    P adopts T1 on 2022-02-01
    S suspends T1 on 2022-07-11
    R resumes T1 on 2023-01-01
    W withdraws T1 on 2023-01-02
    """
  expect effect_of("T1", base + lines)
    == "from 2022-01-10 until 2022-07-11 (182 days), from 2023-01-01 until 2023-01-02 (1 day)"
  trial = parse(base + lines).get("T1") else panic("the test dates this notice")
  expect trial.event_text(trial.period.until else panic("it was a trial")) == "T1 is suspended by S"
}

test "only a trial that has started can be adopted, and then it's no longer one" {
  period = "from 2022-01-10 until 2022-07-11 (182 days)"
  expect refusal_of(list: base + "P adopts N1 on 2022-01-01")
    == "3:1: {Refusal.not_adoptable.message}: N1 has effect from 2021-03-01 onward"
  expect refusal_of(list: base + "P adopts T1 on 2022-01-10")
    == "3:1: {Refusal.not_started.message}: T1 has effect {period}"

  (line, refusal) = each(
    ("adopts T1 on", Refusal.not_adoptable),
    ("extends T1 until", Refusal.not_a_trial),
    ("resumes T1 on", Refusal.not_suspended),
    ("postpones T1 to", Refusal.too_late),
  )
  expect refusal_of(list: base + "P adopts T1 on 2022-02-01\nX {line} 2022-08-01")
    == "4:1: {refusal.message}: T1 was to have effect {period}, and was adopted on 2022-02-01 by P"
}

// Tries every next line up to this day, and goes on from each one that the model allows.
const last_day = 6

fn expect_like_model(model: Timeline) {
  list = model.text("N")
  notice = parse(list).get("N") else panic("the model dates this notice")
  for day in 1..=last_day + 1 {
    number = days.parse_day(date(day)) else panic("that's a date")
    event = if notice.effect.changes_on(number) { some(notice.event_text(number)) } else { none }
    expect (list, day, notice.effect.has(number), event)
      == (list, day, model.has_effect(day), model.event_on(day).map(text => "N {text}"))
    expect (list, day, notice.planned_days().has(number))
      == (list, day, model.without_stays().has_effect(day))
  }

  for change in Change.all {
    for day in 1..=last_day {
      line = Line { change, day }
      if model.allows(line) {
        expect_like_model(Timeline { ..model, lines: model.lines + [line] })
      } else {
        longer = list + line.text("N")
        expect (longer, refusal_of(list: longer).cut(' ').0)
          == (longer, "{model.lines.size + 2}:1:")
      }
    }
  }
}

test "every list for one notice within six days has the model's days, reasons and refusals" {
  expect_like_model(Timeline { start: 2, expiry: each(none, 3, 5) })
}
