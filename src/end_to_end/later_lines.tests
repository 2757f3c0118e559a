// Lines that postpone, extend, suspend, resume, withdraw or adopt a notice.
import server/scenarios { CommandResult, run_command }
import ../main { priority_book, pro_rata_trial, with_files }

const size_book = "# 4.1: Order size\nAt most \{until N: 500 | from N: 900} lots.\n"

test "history tells of a line that moves both of a trial's days" with scenarios {
  book = "# 4.2: Priority\nOrders are filled \{until T: by time | from T: pro rata}.\n"
  expected = """
    In force before 2024-09-02
        4.2 Priority
        Orders are filled by time.

    In force from 2024-09-02 until 2024-12-02 (91 days)
    - T takes effect as a trial, postponed from 2024-05-01 by X: Pro-rata
        4.2 Priority
        Orders are filled pro rata.

    In force from 2024-12-02 onward
    - T expires, extended from 2024-08-01 by X: Pro-rata
        4.2 Priority
        Orders are filled by time.

    """
  with_files(book, pro_rata_trial + "X postpones T to 2024-09-02 until 2024-12-02\n", () => {
    expect run_command("history book list 4.2") == CommandResult { stdout: expected }
  })
}

test "history tells of a trial that's put off, extended and resumed" with scenarios {
  lines = """
    S1 suspends T on 2024-05-01: Until further notice
    X extends T until 2024-11-01
    S2 resumes T on 2024-08-05
    """
  expected = """
    In force before 2024-08-05
        4.2 Priority
        Orders are filled by time.

    In force from 2024-08-05 until 2024-11-01 (88 days)
    - T is resumed by S2: Pro-rata
        4.2 Priority
        Orders are filled pro rata.
        The first at the best price goes first.

    In force from 2024-11-01 onward
    - T expires, extended from 2024-08-01 by X: Pro-rata
        4.2 Priority
        Orders are filled by time.

    """
  with_files(priority_book, pro_rata_trial + lines, () => {
    expect run_command("history book list 4.2") == CommandResult { stdout: expected }
  })
}

test "history tells of a suspension, a resumption and a withdrawal" with scenarios {
  list = """
    N effective 2024-02-01: Larger orders
    X postpones N to 2024-03-01
    S1 suspends N on 2024-04-01: Stayed on appeal
    S2 resumes N on 2024-05-01
    W1 withdraws N on 2024-09-02
    """
  expected = """
    In force before 2024-03-01
        4.1 Order size
        At most 500 lots.

    In force from 2024-03-01 until 2024-04-01 (31 days)
    - N takes effect, postponed from 2024-02-01 by X: Larger orders
        4.1 Order size
        At most 900 lots.

    In force from 2024-04-01 until 2024-05-01 (30 days)
    - N is suspended by S1: Larger orders
        4.1 Order size
        At most 500 lots.

    In force from 2024-05-01 until 2024-09-02 (124 days)
    - N is resumed by S2: Larger orders
        4.1 Order size
        At most 900 lots.

    In force from 2024-09-02 onward
    - N is withdrawn by W1: Larger orders
        4.1 Order size
        At most 500 lots.

    """
  with_files(size_book, list, () => {
    expect run_command("history book list 4.1") == CommandResult { stdout: expected }
  })
}

test "a trial stays withdrawn when the notice that withdrew it is suspended" with scenarios {
  list = """
    N effective 2024-03-01
    T trial 2024-05-01 until 2024-08-01: Pro-rata
    N withdraws T on 2024-06-14: Ended early
    S1 suspends N on 2024-06-03
    """
  with_files(size_book + priority_book, list, () => {
    expect run_command("show book list 2024-06-14") == CommandResult {
      stdout: "4.1 Order size\nAt most 500 lots.\n\n4.2 Priority\nOrders are filled by time.\n",
    }
  })
}

test "check reports what a suspension and a withdrawal broke, but not what's called off"
    with scenarios {
  book = """
    # 4.1: Order size
    At most \{until N: 500 | from N until M: 900 | from M: 2,000} lots.
    For more, see Rule \{ref 7.2}.
    # 7.2 from B: Blocks
    Report within 5 minutes.
    # 7.3 from K: Crosses
    Expose a cross for one second.
    """
  list = """
    B effective 2024-01-01
    N effective 2024-03-01
    M effective 2024-06-03
    K effective 2024-07-01
    S1 suspends B on 2024-04-01
    S2 resumes B on 2024-04-15
    W1 withdraws N on 2024-02-20
    W1 withdraws K on 2024-07-01
    """
  expected = """
    book:2: overlap: a passage in rule 4.1 has 2 versions from 2024-06-03 onward: "until N" (line 2), "from M" (line 2)
    book:3: broken reference: rule 4.1 cites rule 7.2, which is not in force before 2024-01-01
    book:3: broken reference: rule 4.1 cites rule 7.2, which is not in force from 2024-04-01 until 2024-04-15 (14 days)

    """
  with_files(book, list, () => {
    expect run_command("check book list") == CommandResult { exit_code: 1, stdout: expected }
    expect run_command("history book list 7.3")
      == CommandResult { stdout: "Not in force on every day\n" }
  })
}

test "an adoption with no break makes no entry, and is told of where the trial starts"
    with scenarios {
  lines = "X postpones T to 2024-06-03\nP1 adopts T on 2024-08-01: Made permanent\n"
  expected = """
    In force before 2024-06-03
        4.2 Priority
        Orders are filled by time.

    In force from 2024-06-03 onward
    - T takes effect as a trial, postponed from 2024-05-01 by X, adopted on 2024-08-01 by P1: Pro-rata
        4.2 Priority
        Orders are filled pro rata.
        The first at the best price goes first.

    """
  with_files(priority_book, pro_rata_trial + lines, () => {
    expect run_command("history book list 4.2") == CommandResult { stdout: expected }
  })
}

test "history tells of a trial that expired before it was adopted" with scenarios {
  expected = """
    In force before 2024-05-01
        4.2 Priority
        Orders are filled by time.

    In force from 2024-05-01 until 2024-08-01 (92 days)
    - T takes effect as a trial, adopted on 2024-08-12 by P1: Pro-rata
        4.2 Priority
        Orders are filled pro rata.
        The first at the best price goes first.

    In force from 2024-08-01 until 2024-08-12 (11 days)
    - T expires: Pro-rata
        4.2 Priority
        Orders are filled by time.

    In force from 2024-08-12 onward
    - T is adopted by P1: Pro-rata
        4.2 Priority
        Orders are filled pro rata.
        The first at the best price goes first.

    """
  with_files(priority_book, pro_rata_trial + "P1 adopts T on 2024-08-12\n", () => {
    expect run_command("history book list 4.2") == CommandResult { stdout: expected }
  })
}
