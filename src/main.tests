// These tests run the real main on a simulated machine.
import server/scenarios { CommandResult, run_command, start_command, write_file }

const example_book: Str = embed "../examples/rulebook.txt"
const example_list: Str = embed "../examples/notices.txt"

// Each notice is named for the month in which it takes effect.
const months = """
  Jan effective 2024-01-01
  Feb effective 2024-02-01
  Mar effective 2024-03-01
  AlsoMar effective 2024-03-01
  FebTrial trial 2024-02-01 until 2024-04-01

  """

// The scene's commands can name the two files as `book` and `list`.
fn with_files(book: Str, list: Str, scene: fn()) {
  scenarios.run(main, autostart: false, files: [("book", book), ("list", list)], scene)
}

fn refusal(message: Str) -> CommandResult {
  CommandResult { exit_code: 2, stderr: "rulebook: {message}\n" }
}

test "show prints the whole rulebook for a day" with scenarios {
  expected = """
    Northbank Futures Exchange: Trading Rules

    4 Orders

    4.1 Order size
    An order may be for at most 500 lots.
    A larger one is a block trade under Rule 7.2.

    4.2 Priority
    Orders at the same price are filled in the order of their arrival.

    4.3 Cancellation
    An order may be canceled until 16:30.

    7 Trades off the book

    7.2 Block trades
    A block trade must be reported within 15 minutes.

    """
  with_files(example_book, example_list, () => {
    expect run_command("show book list 2021-02-28") == CommandResult { stdout: expected }
  })
}

test "an extended trial's wording lasts up to its expiry, and the earlier one returns"
    with scenarios {
  usual = "4.2 Priority\nOrders at the same price are filled in the order of their arrival.\n"
  trial = """
    4.2 Priority
    Orders at the same price are filled in proportion to their size.

    An order that first set the best price is filled before all others.

    """
  with_files(example_book, example_list, () => {
    expect run_command("show book list 2022-01-09 --rule 4.2") == CommandResult { stdout: usual }
    expect run_command("show book list 2022-01-10 --rule 4.2") == CommandResult { stdout: trial }
    expect run_command("show book list 2022-10-02 --rule 4.2") == CommandResult { stdout: trial }
    expect run_command("show book list 2022-10-03 --rule 4.2") == CommandResult { stdout: usual }
  })
}

test "a rule that isn't in force is told apart from one that never existed" with scenarios {
  with_files("# 1 from N21-04: Late", example_list, () => {
    expect run_command("show book list 2021-05-31 --rule 1")
      == CommandResult { exit_code: 1, stderr: "rulebook: rule 1 is not in force on 2021-05-31\n" }
    expect run_command("show book list 2021-06-01 --rule 1") == CommandResult { stdout: "1 Late\n" }
    expect run_command("show book list 2021-06-01 --rule 2")
      == refusal("the rulebook has no rule 2")
  })
}

test "a byte-order mark and other line endings change nothing" with scenarios {
  ending = each("\r\n", "\r")
  with_files(example_book, example_list, () => {
    expected = run_command("show book list 2022-02-01")
    write_file("book", "\u{feff}" + example_book.replace("\n", ending))
    write_file("list", "\u{feff}" + example_list.replace("\n", ending))
    expect run_command("show book list 2022-02-01") == expected
  })
}

test "bad input is refused, and nothing is printed" with scenarios {
  with_files(example_book, example_list, () => {
    expect run_command("show none list 2021-01-01") == refusal("none: no such file or folder")
    expect run_command("show book book 2021-01-01") == refusal(
      "book:1:11: expected effective, trial, postpones, extends, suspends, resumes, withdraws or adopts"
    )
    write_file("bad", "a\nb }")
    expect run_command("show bad list 2021-01-01") == refusal("bad:2:3: this } closes nothing")
    write_file("bad", concat(["a\nb", [u8(0xff)], "\nc"]))
    expect run_command("show bad list 2021-01-01") == refusal("bad:2: this line isn't UTF-8")

    no_such_day = run_command("show book list 2021-02-29")
    expect no_such_day.exit_code == 2 and no_such_day.stdout == ""
  })
}

test "a refusal names the right line, whatever the line ending" with scenarios {
  ending = each("\n", "\r\n", "\r")
  with_files("a{ending}{ending}b }{ending}c", months, () => {
    expect run_command("check book list") == refusal("book:3:3: this } closes nothing")
    write_file("book", concat(["a", ending, ending, "b", [u8(0xff)], ending, "c"]))
    expect run_command("check book list") == refusal("book:3: this line isn't UTF-8")
  })
}

test "output that's lost is reported, whatever printed it" with scenarios {
  command = each(
    "show book list 2021-01-01",
    "history book list 4.2",
    "check book list",
    "--help",
    "-h",
    "help",
    "show --help",
  )
  with_files(example_book, example_list, () => {
    process = start_command(command)
    process.close_output()
    expect process.wait_for_exit(1m) == 3
  })
}

const broken_reference = "book:7: broken reference: rule 4.1 cites rule 7.2, which is not in force from 2021-03-01 until 2021-06-01 (92 days)\n"
const overlap = "book:18: overlap: a passage in rule 4.3 has 2 versions from 2023-02-06 until 2023-02-13 (7 days): \"until N23-02\" (line 18), \"from N23-01\" (line 18)\n"
const gap = "book:25: gap: rule 7.2 has no version from 2021-03-01 until 2021-06-01 (92 days), between \"until N20-11\" (line 22) and \"from N21-04\" (line 25)\n"

test "check lists what a postponement broke, and an overlap" with scenarios {
  with_files(example_book, example_list, () => {
    expect run_command("check book list")
      == CommandResult { exit_code: 1, stdout: broken_reference + overlap + gap }
    write_file("empty", "")
    expect run_command("check empty empty") == CommandResult {}
  })
}

test "show warns of the problems with what it prints on that day" with scenarios {
  with_files(example_book, example_list, () => {
    expect run_command("show book list 2023-02-12 --rule 4.3") == CommandResult {
      exit_code: 1,
      stdout: "4.3 Cancellation\nAn order may be canceled until \{16:30 | 17:00}.\n",
      stderr: "rulebook: {overlap}",
    }

    expect run_command("show book list 2023-02-13").exit_code == 0
    expect run_command("show book list 2021-03-01").stderr
      == "rulebook: {broken_reference}rulebook: {gap}"
    expect run_command("show book list 2021-03-01 --rule 7").stderr == "rulebook: {gap}"
    expect run_command("show book list 2021-03-01 --rule 4.2").exit_code == 0
  })
}

test "every warning is printed" with scenarios {
  book = "# 1: \{ref 2} \{ref 3} \{ref 4}"
  with_files(book, example_list, () => {
    warnings = [2, 3, 4].map(
      number => "rulebook: book:1: broken reference: rule 1 cites rule {number}, which is not in the rulebook, on every day\n"
    )
    expect run_command("show book list 2021-01-01")
      == CommandResult { exit_code: 1, stdout: "1 2 3 4\n", stderr: warnings.join("") }
  })
}

test "each chapter is warned of a gap or an overlap that it shares with another" with scenarios {
  chapter = each("1", "2")
  (first, second, problem) = each(
    (
      "until N20-11",
      "from N21-04",
      `gap: rule 9 has no version from 2021-03-01 until 2021-06-01 (92 days), between "until N20-11" (line 2) and "from N21-04" (line 4)`,
    ),
    (
      "until N21-04",
      "from N20-11",
      `overlap: rule 9 has 2 versions from 2021-03-01 until 2021-06-01 (92 days): "until N21-04" (line 2), "from N20-11" (line 4)`,
    ),
  )
  book = "# 1:\n## 9 {first}:\n# 2:\n## 9 {second}:\n# 3:"
  with_files(book, example_list, () => {
    for command in ["show book list 2021-03-01 --rule", "history book list"] {
      warned = run_command("{command} {chapter}")
      expect warned.exit_code == 1 and warned.stderr == "rulebook: book:4: {problem}\n"
      unrelated = run_command("{command} 3")
      expect unrelated.exit_code == 0 and unrelated.stderr == ""
    }
  })
}

test "history tells of a trial, its extension and the wording that returns" with scenarios {
  expected = """
    In force before 2022-01-10
        4.2 Priority
        Orders at the same price are filled in the order of their arrival.

    In force from 2022-01-10 until 2022-10-03 (266 days)
    - T22-01 takes effect as a trial: Pro-rata matching
        4.2 Priority
        Orders at the same price are filled in proportion to their size.

        An order that first set the best price is filled before all others.

    In force from 2022-10-03 onward
    - T22-01 expires, extended from 2022-07-11 by N22-09: Pro-rata matching
        4.2 Priority
        Orders at the same price are filled in the order of their arrival.

    """
  with_files(example_book, example_list, () => {
    expect run_command("history book list 4.2") == CommandResult { stdout: expected }
    expect run_command("history book list 4.9") == refusal("the rulebook has no rule 4.9")
  })
}

test "history tells of a postponement and the gap that it left" with scenarios {
  expected = """
    In force before 2021-03-01
        7.2 Block trades
        A block trade must be reported within 15 minutes.

    Not in force from 2021-03-01 until 2021-06-01 (92 days)
    - N20-11 takes effect: Old block trade rule withdrawn

    In force from 2021-06-01 onward
    - N21-04 takes effect, postponed from 2021-03-01 by N21-06: Larger orders and faster reports
        7.2 Block trades
        A block trade must be reported within 5 minutes.

    """
  with_files(example_book, example_list, () => {
    expect run_command("history book list 7.2")
      == CommandResult { exit_code: 1, stdout: expected, stderr: "rulebook: {gap}" }
  })
}

test "a rule is warned of an overlap in its chapter, on the days when it's one side of it"
    with scenarios {
  warning = `rulebook: book:3: overlap: rule 4 has 2 versions from 2021-03-01 until 2021-06-01 (92 days): "until N21-04" (line 1), "from N20-11" (line 3)`
  book = "# 4 until N21-04:\n## 4.1: 500 lots\n# 4 from N20-11: No limit\n## 4.2 from N21-04: Later"
  with_files(book, example_list, () => {
    expect run_command("show book list 2021-03-01 --rule 4.1")
      == CommandResult { exit_code: 1, stdout: "4.1 500 lots\n", stderr: "{warning}\n" }
    history = run_command("history book list 4.1")
    expect history.exit_code == 1 and history.stderr == "{warning}\n"

    expect run_command("show book list 2021-02-28 --rule 4.1").exit_code == 0
    expect run_command("history book list 4.2").exit_code == 0
  })
}

test "a rule's history warns that its chapter is never in force" with scenarios {
  book = "# 4 from N21-04 until N20-11:\n## 4.1: 500 lots"
  with_files(book, example_list, () => {
    expect run_command("history book list 4.1") == CommandResult {
      exit_code: 1,
      stdout: "Not in force on every day\n",
      stderr: "rulebook: book:1: never in force: \"from N21-04 until N20-11\" (line 1) in rule 4\n",
    }
  })
}

test "a chapter keeps its dates when files with byte-order marks are joined" with scenarios {
  book = "\u{feff}# 4: Orders\n" + "\u{feff}# 7 from N21-04: Trades\n## 7.2: Blocks\n"
  with_files(book, example_list, () => {
    expect run_command("show book list 2021-05-31") == CommandResult { stdout: "4 Orders\n" }
  })
}

type Offset = Int where 0 <= it <= 1000

// The example is ASCII, so any offset is between two characters.
fn with_byte_order_marks(text: Str, offsets: [Offset]) -> Text {
  var marked: Text = text
  for at in offsets.map(offset => offset % (text.size + 1)).sorted().reversed() {
    marked.insert(at, "\u{feff}")
  }

  marked
}

test "byte-order marks change no answer, wherever they are" (
  in_book: List<Offset>,
  in_list: List<Offset>,
) with scenarios {
  commands = ["show book list 2022-02-01", "history book list 4", "check book list"]
  with_files(example_book, example_list, () => {
    expected = commands.map(command => run_command(command))
    write_file("book", with_byte_order_marks(example_book, in_book))
    write_file("list", with_byte_order_marks(example_list, in_list))
    expect commands.map(command => run_command(command)) == expected
  })
}

test "show tells apart the days at each end of the calendar" with scenarios {
  book = `{until First: a | from First until Last: b | from Last: c}`
  with_files(book, "First effective 0000-01-02\nLast effective 9999-12-31", () => {
    (date, text) =
      each(("0000-01-01", "a"), ("0000-01-02", "b"), ("9999-12-30", "b"), ("9999-12-31", "c"))
    expect run_command("show book list {date}") == CommandResult { stdout: "{text}\n" }
  })
}

test "an indented heading is refused" with scenarios {
  advice = `remove the indent if this is a heading, or write \# if it isn't`
  book = "# 4: Orders\nAny size.\n\n # 7 from Mar: Blocks\nReport within 5 minutes.\n"
  with_files(book, months, () => {
    expect run_command("show book list 2024-01-05") == refusal("book:4:2: {advice}")
    write_file("book", "# 4: Orders\nAny size.\n\u{c}\u{a0}## 4.1 from Mar: Blocks\nReport it.\n")
    expect run_command("check book list") == refusal("book:3:3: {advice}")
  })
}

test "a heading after a direction mark, a soft hyphen or a control character is refused"
    with scenarios {
  unseen = each("\u{200e}", "\u{ad}", "\u{1}", "\u{e0001}")
  advice = `remove the indent if this is a heading, or write \# if it isn't`
  book = "# 4: Orders\nAny size.\n{unseen}# 7 from FebTrial: Blocks\nReport within 5 minutes.\n"
  with_files(book, months, () => {
    expect run_command("check book list") == refusal("book:3:2: {advice}")
  })
}

test "a direction mark is words, anywhere but in an indent before a #" with scenarios {
  book = "# 4: \{ref 7}\n\u{200e}Form\u{200e}#2\n\u{200e}\\#3\n# 7:\n\u{200e}\n"
  with_files(book, months, () => {
    expect run_command("show book list 2024-01-05")
      == CommandResult { stdout: "4 7\n\u{200e}Form\u{200e}#2\n\u{200e}#3\n\n7\n\u{200e}\n" }
  })
}

test "a # that's escaped or follows other text is words, and a comment may be indented"
    with scenarios {
  book = "# 4: Orders\nUse form #2.\n  \\#1: Price comes first.\n"
  with_files(book, "  # Notices\n{months}", () => {
    expect run_command("show book list 2024-01-05")
      == CommandResult { stdout: "4 Orders\nUse form #2.\n  #1: Price comes first.\n" }
  })
}

test "words that run out, or that start after their parent, leave a gap" with scenarios {
  book = """
    # 4: Size
    At most \{until Jan: 500 | from Jan until Mar: 900} lots.
    At least \{from Jan until Mar: 5 | from Mar: 10} lots.

    # 5 from Jan: Prices
    The tick is \{until Feb: 0.5 | from FebTrial: 0.1}.
    The fee is \{from Feb until Mar: 1 | from Mar: 2}.
    """
  gaps = [
    `book:2: gap: a passage in rule 4 has no version from 2024-03-01 onward, after "from Jan until Mar" (line 2)`,
    `book:3: gap: a passage in rule 4 has no version before 2024-01-01, ahead of "from Jan until Mar" (line 3)`,
    `book:6: gap: a passage in rule 5 has no version from 2024-04-01 onward, after "from FebTrial" (line 6)`,
    `book:7: gap: a passage in rule 5 has no version from 2024-01-01 until 2024-02-01 (31 days), ahead of "from Feb until Mar" (line 7)`,
  ]
  with_files(book, months, () => {
    expect run_command("check book list")
      == CommandResult { exit_code: 1, stdout: "{gaps.join("\n")}\n" }
    expect run_command("show book list 2024-03-01 --rule 4") == CommandResult {
      exit_code: 1,
      stdout: "4 Size\nAt most lots.\nAt least 10 lots.\n",
      stderr: "rulebook: {gaps[0]}\n",
    }

    history = run_command("history book list 5")
    expect history.exit_code == 1 and history.stderr == "rulebook: {gaps[2]}\nrulebook: {gaps[3]}\n"
  })
}

test "words and rules that are added or repealed on purpose leave no gap" with scenarios {
  book = """
    # 4: Size
    Orders are \{until Jan: small | from Jan until Mar: large | from Mar: } ones.
    \{from Jan: At least \{until Mar: 5 | from Mar: 10} lots.}
    \{from Jan until Mar: No icebergs.}

    # 5 from Jan until Feb: Fees
    The fee is 1.

    # 5 from Feb until Mar: Fees
    The fee is 2.
    """
  with_files(book, months, () => { expect run_command("check book list") == CommandResult {} })
}

test "a reference to an empty rule is broken, apart from the days when it isn't in force"
    with scenarios {
  book = """
    # 4: Size
    Larger orders come under Rule \{ref 7}.

    # 7 until Jan: Blocks
    Report within 15 minutes.

    # 7 from Jan until Feb:

    # 7 from Mar: Blocks
    Report within 5 minutes.
    """
  problems = [
    "book:2: broken reference: rule 4 cites rule 7, which is empty from 2024-01-01 until 2024-02-01 (31 days)",
    "book:2: broken reference: rule 4 cites rule 7, which is not in force from 2024-02-01 until 2024-03-01 (29 days)",
    `book:9: gap: rule 7 has no version from 2024-02-01 until 2024-03-01 (29 days), between "from Jan until Feb" (line 7) and "from Mar" (line 9)`,
  ]
  with_files(book, months, () => {
    expect run_command("check book list")
      == CommandResult { exit_code: 1, stdout: "{problems.join("\n")}\n" }
    expect run_command("show book list 2024-01-31 --rule 4") == CommandResult {
      exit_code: 1,
      stdout: "4 Size\nLarger orders come under Rule 7.\n",
      stderr: "rulebook: {problems[0]}\n",
    }

    history = run_command("history book list 4")
    expect history.exit_code == 1
    expect history.stderr == "rulebook: {problems[0]}\nrulebook: {problems[1]}\n"
  })
}

test "a rule is empty once its words and its inner rules have gone" with scenarios {
  book = """
    # 4: Size
    See Rules \{ref 7}, \{ref 8} and \{ref 9}.

    # 7:
    ## 7.1 until Mar: Blocks

    # 8:
    \{until FebTrial: Report within 5 minutes.}

    # 9: [Deleted]
    """
  expected = """
    book:2: broken reference: rule 4 cites rule 8, which is empty from 2024-02-01 until 2024-04-01 (60 days)
    book:2: broken reference: rule 4 cites rule 7, which is empty from 2024-03-01 onward

    """
  with_files(book, months, () => {
    expect run_command("check book list") == CommandResult { exit_code: 1, stdout: expected }
  })
}

const priority_book = """
  # 4.2: Priority
  Orders are filled \{until T: by time | from T: pro rata}.
  \{from T: The first at the best price goes first.}
  """

const pro_rata_trial = "T trial 2024-05-01 until 2024-08-01: Pro-rata\n"

test "history tells of a trial that's put off, extended and resumed" with scenarios {
  lines = """
    S1 suspends T on 2024-05-01: Until further notice
    X extends T until 2024-11-01
    S2 resumes T on 2024-08-05
    """
  expected = """
    In force before 2024-08-05
        4.2 Priority
        Orders are filled by time.

    In force from 2024-08-05 until 2024-11-01 (88 days)
    - T is resumed by S2: Pro-rata
        4.2 Priority
        Orders are filled pro rata.
        The first at the best price goes first.

    In force from 2024-11-01 onward
    - T expires, extended from 2024-08-01 by X: Pro-rata
        4.2 Priority
        Orders are filled by time.

    """
  with_files(priority_book, pro_rata_trial + lines, () => {
    expect run_command("history book list 4.2") == CommandResult { stdout: expected }
  })
}

test "a trial can't be resumed on the day that it expires" with scenarios {
  list = pro_rata_trial + "S1 suspends T on 2024-06-03\nS2 resumes T on 2024-08-01\n"
  with_files(priority_book, list, () => {
    expect run_command("check book list") == refusal(
      "list:3:1: the trial has expired by that day: T was to have effect from 2024-05-01 until 2024-08-01 (92 days), and was suspended on 2024-06-03 by S1"
    )
  })
}

const size_book = "# 4.1: Order size\nAt most \{until N: 500 | from N: 900} lots.\n"

test "history tells of a suspension, a resumption and a withdrawal" with scenarios {
  list = """
    N effective 2024-02-01: Larger orders
    X postpones N to 2024-03-01
    S1 suspends N on 2024-04-01: Stayed on appeal
    S2 resumes N on 2024-05-01
    W1 withdraws N on 2024-09-02
    """
  expected = """
    In force before 2024-03-01
        4.1 Order size
        At most 500 lots.

    In force from 2024-03-01 until 2024-04-01 (31 days)
    - N takes effect, postponed from 2024-02-01 by X: Larger orders
        4.1 Order size
        At most 900 lots.

    In force from 2024-04-01 until 2024-05-01 (30 days)
    - N is suspended by S1: Larger orders
        4.1 Order size
        At most 500 lots.

    In force from 2024-05-01 until 2024-09-02 (124 days)
    - N is resumed by S2: Larger orders
        4.1 Order size
        At most 900 lots.

    In force from 2024-09-02 onward
    - N is withdrawn by W1: Larger orders
        4.1 Order size
        At most 500 lots.

    """
  with_files(size_book, list, () => {
    expect run_command("history book list 4.1") == CommandResult { stdout: expected }
  })
}

test "a trial stays withdrawn when the notice that withdrew it is suspended" with scenarios {
  list = """
    N effective 2024-03-01
    T trial 2024-05-01 until 2024-08-01: Pro-rata
    N withdraws T on 2024-06-14: Ended early
    S1 suspends N on 2024-06-03
    """
  with_files(size_book + priority_book, list, () => {
    expect run_command("show book list 2024-06-14") == CommandResult {
      stdout: "4.1 Order size\nAt most 500 lots.\n\n4.2 Priority\nOrders are filled by time.\n",
    }
  })
}

test "check reports what a suspension and a withdrawal broke, but not what's called off"
    with scenarios {
  book = """
    # 4.1: Order size
    At most \{until N: 500 | from N until M: 900 | from M: 2,000} lots.
    For more, see Rule \{ref 7.2}.
    # 7.2 from B: Blocks
    Report within 5 minutes.
    # 7.3 from K: Crosses
    Expose a cross for one second.
    """
  list = """
    B effective 2024-01-01
    N effective 2024-03-01
    M effective 2024-06-03
    K effective 2024-07-01
    S1 suspends B on 2024-04-01
    S2 resumes B on 2024-04-15
    W1 withdraws N on 2024-02-20
    W1 withdraws K on 2024-07-01
    """
  expected = """
    book:2: overlap: a passage in rule 4.1 has 2 versions from 2024-06-03 onward: "until N" (line 2), "from M" (line 2)
    book:3: broken reference: rule 4.1 cites rule 7.2, which is not in force before 2024-01-01
    book:3: broken reference: rule 4.1 cites rule 7.2, which is not in force from 2024-04-01 until 2024-04-15 (14 days)

    """
  with_files(book, list, () => {
    expect run_command("check book list") == CommandResult { exit_code: 1, stdout: expected }
    expect run_command("history book list 7.3")
      == CommandResult { stdout: "Not in force on every day\n" }
  })
}

test "an adoption with no break makes no entry, and is told of where the trial starts"
    with scenarios {
  lines = "X postpones T to 2024-06-03\nP1 adopts T on 2024-08-01: Made permanent\n"
  expected = """
    In force before 2024-06-03
        4.2 Priority
        Orders are filled by time.

    In force from 2024-06-03 onward
    - T takes effect as a trial, postponed from 2024-05-01 by X, adopted on 2024-08-01 by P1: Pro-rata
        4.2 Priority
        Orders are filled pro rata.
        The first at the best price goes first.

    """
  with_files(priority_book, pro_rata_trial + lines, () => {
    expect run_command("history book list 4.2") == CommandResult { stdout: expected }
  })
}

test "history tells of a trial that expired before it was adopted" with scenarios {
  expected = """
    In force before 2024-05-01
        4.2 Priority
        Orders are filled by time.

    In force from 2024-05-01 until 2024-08-01 (92 days)
    - T takes effect as a trial, adopted on 2024-08-12 by P1: Pro-rata
        4.2 Priority
        Orders are filled pro rata.
        The first at the best price goes first.

    In force from 2024-08-01 until 2024-08-12 (11 days)
    - T expires: Pro-rata
        4.2 Priority
        Orders are filled by time.

    In force from 2024-08-12 onward
    - T is adopted by P1: Pro-rata
        4.2 Priority
        Orders are filled pro rata.
        The first at the best price goes first.

    """
  with_files(priority_book, pro_rata_trial + "P1 adopts T on 2024-08-12\n", () => {
    expect run_command("history book list 4.2") == CommandResult { stdout: expected }
  })
}

test "a reference to a paragraph prints with its label, but only a heading can be asked for"
    with scenarios {
  book = """
    ## 5.1: Order types
    (a) Limit orders are accepted.
    (b) Stop orders are accepted.

    ## 5.2: Triggers
    An order under Rule \{ref 5.1(b)} is triggered by \{until N1: a trade | from N1: a quote}.
    """
  expected = """
    In force before 2024-03-01
        5.2 Triggers
        An order under Rule 5.1(b) is triggered by a trade.

    In force from 2024-03-01 onward
    - N1 takes effect: New triggers
        5.2 Triggers
        An order under Rule 5.1(b) is triggered by a quote.

    """
  with_files(book, "N1 effective 2024-03-01: New triggers\n", () => {
    expect run_command("check book list") == CommandResult {}
    expect run_command("history book list 5.2") == CommandResult { stdout: expected }
    for command in ["show book list 2024-03-01 --rule", "history book list"] {
      expect run_command("{command} 5.1(b)") == refusal("the rulebook has no rule 5.1(b)")
    }
  })
}

test "a label may be digits" with scenarios {
  book = """
    # 5: Fees
    (1) A trade costs \{until Mar: 10 | from Mar: 12} cents.
    (12) A correction is free.

    # 6: Invoices
    Fees under Rules \{ref 5(1)} and \{ref 5(12)} are billed monthly.
    """
  with_files(book, months, () => {
    expect run_command("show book list 2024-03-01 --rule 6") == CommandResult {
      stdout: "6 Invoices\nFees under Rules 5(1) and 5(12) are billed monthly.\n",
    }
  })
}

test "a reference to a paragraph is broken while its rule isn't in force" with scenarios {
  book = """
    ## 4.1: Order size
    A larger order is reported under Rule \{ref 7.2(a)}.

    ## 7.2 until N1: Block trades
    (a) Report within 15 minutes.

    ## 7.2 from N2: Block trades
    (a) Report within 5 minutes.
    """
  list = "N1 effective 2024-03-01\nN2 effective 2024-03-01\nN3 postpones N2 to 2024-04-01\n"
  expected = """
    book:2: broken reference: rule 4.1 cites rule 7.2(a), which is not in force from 2024-03-01 until 2024-04-01 (31 days)
    book:7: gap: rule 7.2 has no version from 2024-03-01 until 2024-04-01 (31 days), between "until N1" (line 4) and "from N2" (line 7)

    """
  with_files(book, list, () => {
    expect run_command("check book list") == CommandResult { exit_code: 1, stdout: expected }
  })
}

test "a reference to a paragraph of an empty or unknown rule is reported as it's written"
    with scenarios {
  book = """
    ## 5.1:
    \{until Mar: (a) Stop orders are accepted.}

    ## 5.2: Triggers
    See Rule \{ref 5.1(a)}.
    See Rule \{ref 9.9(a)}.
    See Rule \{ref 5.1()}.
    """
  expected = """
    book:5: broken reference: rule 5.2 cites rule 5.1(a), which is empty from 2024-03-01 onward
    book:6: broken reference: rule 5.2 cites rule 9.9(a), which is not in the rulebook, on every day
    book:7: broken reference: rule 5.2 cites rule 5.1(), which is not in the rulebook, on every day

    """
  with_files(book, months, () => {
    expect run_command("check book list") == CommandResult { exit_code: 1, stdout: expected }
  })
}

test "a heading's number may end with a label, and its paragraphs may be cited" with scenarios {
  book = """
    ## 5.1: Order types
    ### 5.1(b) from Mar: Stops
    (i) A stop order names a price.
    (ii) It lapses at the close.

    ## 5.2: Triggers
    See Rule \{ref 5.1(b)}.
    See Rule \{ref 5.1(b)(ii)}.
    """
  expected = """
    book:7: broken reference: rule 5.2 cites rule 5.1(b), which is not in force before 2024-03-01
    book:8: broken reference: rule 5.2 cites rule 5.1(b)(ii), which is not in force before 2024-03-01

    """
  with_files(book, months, () => {
    expect run_command("check book list") == CommandResult { exit_code: 1, stdout: expected }
  })
}

test "a version that has lost its bar is refused, with the line of its mark" with scenarios {
  book = "# 4: Size\nAt most \{until Feb: 500\nfrom Feb until Mar: 900 | from Mar: 2,000} lots.\n"
  with_files(book, months, () => {
    expect run_command("show book list 2024-02-15")
      == refusal(`book:3:1: put a | before this if it starts a version, or write \: if it's words`)
  })
}

test "a time, a mark with an escaped colon and a mark outside braces are words" with scenarios {
  book = """
    # 4: Hours
    \{until Feb: Trade from 9:00 until 16:30. Fees apply from AlsoMar\\: see below. | from Feb: Closed.}
    Changes from Mar: none.
    """
  with_files(book, months, () => {
    expect run_command("show book list 2024-01-15") == CommandResult {
      stdout: "4 Hours\nTrade from 9:00 until 16:30. Fees apply from AlsoMar: see below.\nChanges from Mar: none.\n",
    }
  })
}

test "a rule whose replacement is stayed has a gap, which each command tells of" with scenarios {
  list = months + "S suspends AlsoMar on 2024-03-01\n"
  problem = `book:1: gap: rule 7 has no version from 2024-03-01 onward, after "until Mar" (line 1)`
  with_files("# 7 until Mar: Old\n# 7 from AlsoMar: New\n", list, () => {
    expect run_command("check book list") == CommandResult { exit_code: 1, stdout: "{problem}\n" }
    for command in ["show book list 2024-03-01", "history book list 7"] {
      warned = run_command(command)
      expect warned.exit_code == 1 and warned.stderr == "rulebook: {problem}\n"
    }
  })
}

test "a stay leaves a gap only while a rule with several versions has one to come" with scenarios {
  book = """
    # 7 until Mar: Old
    # 7 from AlsoMar: New
    # 8 until Mar: Old
    # 8 from N2: New
    # 9 until T, Mar: Old
    # 9 from T: Trial
    # 10 from N2: Only version
    # 11 until Feb: Old
    # 11 from AlsoMar until R: New
    """
  lines = """
    N2 effective 2024-03-01
    R effective 2024-04-01
    T trial 2024-01-08 until 2024-02-05
    S suspends AlsoMar on 2024-03-01
    W withdraws T on 2024-01-22
    W withdraws N2 on 2024-06-03
    """
  expected = """
    book:1: gap: rule 7 has no version from 2024-03-01 onward, after "until Mar" (line 1)
    book:4: gap: rule 8 has no version from 2024-06-03 onward, after "from N2" (line 4)
    book:8: gap: rule 11 has no version from 2024-02-01 until 2024-04-01 (60 days), after "until Feb" (line 8)

    """
  with_files(book, months + lines, () => {
    expect run_command("check book list") == CommandResult { exit_code: 1, stdout: expected }
  })
}

test "a rule whose repeal was withdrawn has a gap when it's stayed" with scenarios {
  lines = "R effective 2024-04-01\nW withdraws R on 2024-03-15\nS suspends AlsoMar on 2024-06-03\n"
  with_files("# 7 until Mar: Old\n# 7 from AlsoMar until R: New\n", months + lines, () => {
    expect run_command("check book list") == CommandResult {
      exit_code: 1,
      stdout: "book:2: gap: rule 7 has no version from 2024-06-03 onward, after \"from AlsoMar until R\" (line 2)\n",
    }
  })
}

test "a list item that starts with # is refused, and frees no rule from its chapter"
    with scenarios {
  book = "# 4 from Feb: Orders\n##\t4.1: Ties\n#1: Price.\n## 4.2: Icebergs\n"
  with_files(book, months, () => {
    expect run_command("show book list 2024-01-15")
      == refusal(`book:3:2: put a space here if this is a heading, or write \# if it isn't`)
  })
}

test "words that start a line after a version's colon start one when printed" with scenarios {
  book = """
    # 5.1: Order types
    (a) Limit orders are accepted.\{from Feb:
    (b) Stop orders are accepted. \{from Feb:
      (i) They name a price.}
    }
    (c) Orders are filled \{until Mar: by time
    | from Mar: pro rata}.

    # 5.2: Triggers
    \{from Feb: See Rule \{ref 5.1(b)}.}
    """
  expected = """
    5.1 Order types
    (a) Limit orders are accepted.
    (b) Stop orders are accepted.
      (i) They name a price.
    (c) Orders are filled by time.

    5.2 Triggers
    See Rule 5.1(b).

    """
  with_files(book, months, () => {
    expect run_command("show book list 2024-02-15") == CommandResult { stdout: expected }
    write_file("book", "5\{from Feb:\n10 lots}")
    expect run_command("show book list 2024-02-15") == CommandResult { stdout: "5\n10 lots\n" }
  })
}

test "absent words leave no space in curly quotes, or before an ellipsis or a footnote"
    with scenarios {
  book = """
    # 4: Prices
    The “\{until Feb: firm} best price \{until Feb: band}” applies.
    At most 5 \{until Feb: lots}.[1]
    Wait \{until Feb: here}… or pay \{until Feb: 1}.5 cents.
    """
  with_files(book, months, () => {
    expect run_command("show book list 2024-02-15") == CommandResult {
      stdout: "4 Prices\nThe “best price” applies.\nAt most 5.[1]\nWait… or pay .5 cents.\n",
    }
  })
}

test "an inner rule's wording doesn't hide a repealed paragraph" with scenarios {
  book = """
    ## 5.1: Order types
    (a) Limit orders are accepted.
    \{until Feb: (b) Stop orders are accepted.}
    ### 5.1.01: Guidance
    (b) Sizes are in lots.
    ### (c): Icebergs
    ## 5.2: Triggers
    See Rules \{ref 5.1(b)}, \{ref 5.1.01(b)} and \{ref 5.1(c)}.
    """
  with_files(book, months, () => {
    expect run_command("check book list") == CommandResult {
      exit_code: 1,
      stdout: "book:8: broken reference: rule 5.2 cites rule 5.1(b), which is not in force from 2024-02-01 onward\n",
    }
  })
}

test "a heading with the whole number doesn't hide a paragraph that's in force" with scenarios {
  book = """
    ## 5.1: Order types
    (a) Limit orders are accepted.
    \{from Mar: (b) Stop orders are accepted.}
    ### 5.1(b) until Feb: Stops
    Stop orders are accepted.

    ## 5.2: Triggers
    See Rule \{ref 5.1(b)}.
    """
  with_files(book, months, () => {
    expect run_command("check book list") == CommandResult {
      exit_code: 1,
      stdout: "book:8: broken reference: rule 5.2 cites rule 5.1(b), which is not in force from 2024-02-01 until 2024-03-01 (29 days)\n",
    }
  })
}

test "a top-level heading (b) is no paragraph of the rule before it" with scenarios {
  book = """
    # 4: Triggers
    See Rule \{ref 5(b)}.
    # 5: Order types
    (a) Limit orders are accepted.
    # (b): Annex
    """
  with_files(book, months, () => {
    expect run_command("check book list") == CommandResult {
      exit_code: 1,
      stdout: "book:2: broken reference: rule 4 cites rule 5(b), which is not in the rulebook, on every day\n",
    }
  })
}

test "a mark straight after a bracket is refused, even with a no-break space in it" with scenarios {
  book = "# 4: Size\nAt most \{until Feb: 500 (net)from\u{a0}Feb: 900} lots.\n"
  with_files(book, months, () => {
    expect run_command("check book list")
      == refusal(`book:2:30: put a | before this if it starts a version, or write \: if it's words`)
  })
}

test "an overlap, an apostrophe and a word that ends like a keyword all print as they should"
    with scenarios {
  book = """
    # 4: Size
    At most \{until Mar: 500 | from Feb: 900} lots.
    Limits of the \{until Feb: late} ’90s apply\{from Feb: , and therefrom Mar: fees}.
    """
  problem = `book:2: overlap: a passage in rule 4 has 2 versions from 2024-02-01 until 2024-03-01 (29 days): "until Mar" (line 2), "from Feb" (line 2)`
  with_files(book, months, () => {
    expect run_command("show book list 2024-02-15") == CommandResult {
      exit_code: 1,
      stdout: "4 Size\nAt most \{500 | 900} lots.\nLimits of the ’90s apply, and therefrom Mar: fees.\n",
      stderr: "rulebook: {problem}\n",
    }
  })
}

test "check reports a chapter that's postponed to its end, and a gap between two chapters"
    with scenarios {
  book = """
    # 4 from Feb until Mar: Orders
    ## 4.1 from AlsoMar: Size
    # 5 until Mar: Old trades
    ## 9: Blocks
    # 6 from C: Trades
    ## 9: Blocks
    """
  expected = """
    book:1: never in force: "from Feb until Mar" (line 1) in rule 4
    book:6: gap: rule 9 has no version from 2024-03-01 until 2024-04-01 (31 days), between "undated" (line 4) and "undated" (line 6)

    """
  with_files(book, months + "C effective 2024-04-01\nX postpones Feb to 2024-03-01\n", () => {
    expect run_command("check book list") == CommandResult { exit_code: 1, stdout: expected }
  })
}

test "history tells of a line that moves both of a trial's days" with scenarios {
  book = "# 4.2: Priority\nOrders are filled \{until T: by time | from T: pro rata}.\n"
  expected = """
    In force before 2024-09-02
        4.2 Priority
        Orders are filled by time.

    In force from 2024-09-02 until 2024-12-02 (91 days)
    - T takes effect as a trial, postponed from 2024-05-01 by X: Pro-rata
        4.2 Priority
        Orders are filled pro rata.

    In force from 2024-12-02 onward
    - T expires, extended from 2024-08-01 by X: Pro-rata
        4.2 Priority
        Orders are filled by time.

    """
  with_files(book, pro_rata_trial + "X postpones T to 2024-09-02 until 2024-12-02\n", () => {
    expect run_command("history book list 4.2") == CommandResult { stdout: expected }
  })
}

test "a trial can't be postponed to its new expiry, and the refusal has its old days"
    with scenarios {
  list = pro_rata_trial + "X postpones T to 2024-12-02 until 2024-12-02\n"
  with_files(priority_book, list, () => {
    expect run_command("check book list") == refusal(
      "list:2:1: the trial would expire before it had a day in force: T has effect from 2024-05-01 until 2024-08-01 (92 days)"
    )
  })
}

test "the two files may have different line endings" with scenarios {
  book = "\u{feff}# 4 until Mar: Orders\r\n## 4.1: Size\r\nAt most 500 lots.\r\n# 4 from Feb: No limit\r\n"
  problem = `book:4: overlap: rule 4 has 2 versions from 2024-02-01 until 2024-03-01 (29 days): "until Mar" (line 1), "from Feb" (line 4)`
  with_files(book, "\u{feff}" + months.replace("\n", "\r"), () => {
    expect run_command("show book list 2024-02-15 --rule 4.1") == CommandResult {
      exit_code: 1,
      stdout: "4.1 Size\nAt most 500 lots.\n",
      stderr: "rulebook: {problem}\n",
    }
  })
}
