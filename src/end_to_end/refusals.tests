// Input that's refused, and what only looks like it.
import server/scenarios { CommandResult, run_command, write_file }
import ../main {
  example_book, example_list, months, priority_book, pro_rata_trial, refusal, with_files,
}

test "bad input is refused, and nothing is printed" with scenarios {
  with_files(example_book, example_list, () => {
    expect run_command("show none list 2021-01-01") == refusal("none: no such file or folder")
    expect run_command("show book book 2021-01-01") == refusal(
      "book:1:11: expected effective, trial, postpones, extends, suspends, resumes, withdraws or adopts"
    )
    write_file("bad", "a\nb }")
    expect run_command("show bad list 2021-01-01") == refusal("bad:2:3: this } closes nothing")
    write_file("bad", concat(["a\nb", [u8(0xff)], "\nc"]))
    expect run_command("show bad list 2021-01-01") == refusal("bad:2: this line isn't UTF-8")

    no_such_day = run_command("show book list 2021-02-29")
    expect no_such_day.exit_code == 2 and no_such_day.stdout == ""
  })
}

test "a refusal names the right line, whatever the line ending" with scenarios {
  ending = each("\n", "\r\n", "\r")
  with_files("a{ending}{ending}b }{ending}c", months, () => {
    expect run_command("check book list") == refusal("book:3:3: this } closes nothing")
    write_file("book", concat(["a", ending, ending, "b", [u8(0xff)], ending, "c"]))
    expect run_command("check book list") == refusal("book:3: this line isn't UTF-8")
  })
}

test "a trial can't be resumed on the day that it expires" with scenarios {
  list = pro_rata_trial + "S1 suspends T on 2024-06-03\nS2 resumes T on 2024-08-01\n"
  with_files(priority_book, list, () => {
    expect run_command("check book list") == refusal(
      "list:3:1: the trial has expired by that day: T was to have effect from 2024-05-01 until 2024-08-01 (92 days), and was suspended on 2024-06-03 by S1"
    )
  })
}

test "a trial can't be postponed to its new expiry, and the refusal has its old days"
    with scenarios {
  list = pro_rata_trial + "X postpones T to 2024-12-02 until 2024-12-02\n"
  with_files(priority_book, list, () => {
    expect run_command("check book list") == refusal(
      "list:2:1: the trial would expire before it had a day in force: T has effect from 2024-05-01 until 2024-08-01 (92 days)"
    )
  })
}

test "an indented heading is refused" with scenarios {
  advice = `remove the indent if this is a heading, or write \# if it isn't`
  book = "# 4: Orders\nAny size.\n\n # 7 from Mar: Blocks\nReport within 5 minutes.\n"
  with_files(book, months, () => {
    expect run_command("show book list 2024-01-05") == refusal("book:4:2: {advice}")
    write_file("book", "# 4: Orders\nAny size.\n\u{c}\u{a0}## 4.1 from Mar: Blocks\nReport it.\n")
    expect run_command("check book list") == refusal("book:3:3: {advice}")
  })
}

test "a heading after a direction mark, a soft hyphen or a control character is refused"
    with scenarios {
  unseen = each("\u{200e}", "\u{ad}", "\u{1}", "\u{e0001}")
  advice = `remove the indent if this is a heading, or write \# if it isn't`
  book = "# 4: Orders\nAny size.\n{unseen}# 7 from FebTrial: Blocks\nReport within 5 minutes.\n"
  with_files(book, months, () => {
    expect run_command("check book list") == refusal("book:3:2: {advice}")
  })
}

test "a list item that starts with # is refused, and frees no rule from its chapter"
    with scenarios {
  book = "# 4 from Feb: Orders\n##\t4.1: Ties\n#1: Price.\n## 4.2: Icebergs\n"
  with_files(book, months, () => {
    expect run_command("show book list 2024-01-15")
      == refusal(`book:3:2: put a space here if this is a heading, or write \# if it isn't`)
  })
}

test "a direction mark is words, anywhere but in an indent before a #" with scenarios {
  book = "# 4: \{ref 7}\n\u{200e}Form\u{200e}#2\n\u{200e}\\#3\n# 7:\n\u{200e}\n"
  with_files(book, months, () => {
    expect run_command("show book list 2024-01-05")
      == CommandResult { stdout: "4 7\n\u{200e}Form\u{200e}#2\n\u{200e}#3\n\n7\n\u{200e}\n" }
  })
}

test "a # that's escaped or follows other text is words, and a comment may be indented"
    with scenarios {
  book = "# 4: Orders\nUse form #2.\n  \\#1: Price comes first.\n"
  with_files(book, "  # Notices\n{months}", () => {
    expect run_command("show book list 2024-01-05")
      == CommandResult { stdout: "4 Orders\nUse form #2.\n  #1: Price comes first.\n" }
  })
}

test "a version that has lost its bar is refused, with the line of its mark" with scenarios {
  book = "# 4: Size\nAt most \{until Feb: 500\nfrom Feb until Mar: 900 | from Mar: 2,000} lots.\n"
  with_files(book, months, () => {
    expect run_command("show book list 2024-02-15")
      == refusal(`book:3:1: put a | before this if it starts a version, or write \: if it's words`)
  })
}

test "a mark straight after a bracket is refused, even with a no-break space in it" with scenarios {
  book = "# 4: Size\nAt most \{until Feb: 500 (net)from\u{a0}Feb: 900} lots.\n"
  with_files(book, months, () => {
    expect run_command("check book list")
      == refusal(`book:2:30: put a | before this if it starts a version, or write \: if it's words`)
  })
}

test "a time, a mark with an escaped colon and a mark outside braces are words" with scenarios {
  book = """
    # 4: Hours
    \{until Feb: Trade from 9:00 until 16:30. Fees apply from AlsoMar\\: see below. | from Feb: Closed.}
    Changes from Mar: none.
    """
  with_files(book, months, () => {
    expect run_command("show book list 2024-01-15") == CommandResult {
      stdout: "4 Hours\nTrade from 9:00 until 16:30. Fees apply from AlsoMar: see below.\nChanges from Mar: none.\n",
    }
  })
}
