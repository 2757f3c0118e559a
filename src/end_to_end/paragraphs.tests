// References to lettered paragraphs.
import server/scenarios { CommandResult, run_command }
import ../main { months, refusal, with_files }

test "a reference to a paragraph prints with its label, but only a heading can be asked for"
    with scenarios {
  book = """
    ## 5.1: Order types
    (a) Limit orders are accepted.
    (b) Stop orders are accepted.

    ## 5.2: Triggers
    An order under Rule \{ref 5.1(b)} is triggered by \{until N1: a trade | from N1: a quote}.
    """
  expected = """
    In force before 2024-03-01
        5.2 Triggers
        An order under Rule 5.1(b) is triggered by a trade.

    In force from 2024-03-01 onward
    - N1 takes effect: New triggers
        5.2 Triggers
        An order under Rule 5.1(b) is triggered by a quote.

    """
  with_files(book, "N1 effective 2024-03-01: New triggers\n", () => {
    expect run_command("check book list") == CommandResult {}
    expect run_command("history book list 5.2") == CommandResult { stdout: expected }
    for command in ["show book list 2024-03-01 --rule", "history book list"] {
      expect run_command("{command} 5.1(b)") == refusal("the rulebook has no rule 5.1(b)")
    }
  })
}

test "a label may be digits" with scenarios {
  book = """
    # 5: Fees
    (1) A trade costs \{until Mar: 10 | from Mar: 12} cents.
    (12) A correction is free.

    # 6: Invoices
    Fees under Rules \{ref 5(1)} and \{ref 5(12)} are billed monthly.
    """
  with_files(book, months, () => {
    expect run_command("show book list 2024-03-01 --rule 6") == CommandResult {
      stdout: "6 Invoices\nFees under Rules 5(1) and 5(12) are billed monthly.\n",
    }
  })
}

test "a reference to a paragraph is broken while its rule isn't in force" with scenarios {
  book = """
    ## 4.1: Order size
    A larger order is reported under Rule \{ref 7.2(a)}.

    ## 7.2 until N1: Block trades
    (a) Report within 15 minutes.

    ## 7.2 from N2: Block trades
    (a) Report within 5 minutes.
    """
  list = "N1 effective 2024-03-01\nN2 effective 2024-03-01\nN3 postpones N2 to 2024-04-01\n"
  expected = """
    book:2: broken reference: rule 4.1 cites rule 7.2(a), which is not in force from 2024-03-01 until 2024-04-01 (31 days)
    book:7: gap: rule 7.2 has no version from 2024-03-01 until 2024-04-01 (31 days), between "until N1" (line 4) and "from N2" (line 7)

    """
  with_files(book, list, () => {
    expect run_command("check book list") == CommandResult { exit_code: 1, stdout: expected }
  })
}

test "a reference to a paragraph of an empty or unknown rule is reported as it's written"
    with scenarios {
  book = """
    ## 5.1:
    \{until Mar: (a) Stop orders are accepted.}

    ## 5.2: Triggers
    See Rule \{ref 5.1(a)}.
    See Rule \{ref 9.9(a)}.
    See Rule \{ref 5.1()}.
    """
  expected = """
    book:5: broken reference: rule 5.2 cites rule 5.1(a), which is empty from 2024-03-01 onward
    book:6: broken reference: rule 5.2 cites rule 9.9(a), which is not in the rulebook, on every day
    book:7: broken reference: rule 5.2 cites rule 5.1(), which is not in the rulebook, on every day

    """
  with_files(book, months, () => {
    expect run_command("check book list") == CommandResult { exit_code: 1, stdout: expected }
  })
}

test "a heading's number may end with a label, and its paragraphs may be cited" with scenarios {
  book = """
    ## 5.1: Order types
    ### 5.1(b) from Mar: Stops
    (i) A stop order names a price.
    (ii) It lapses at the close.

    ## 5.2: Triggers
    See Rule \{ref 5.1(b)}.
    See Rule \{ref 5.1(b)(ii)}.
    """
  expected = """
    book:7: broken reference: rule 5.2 cites rule 5.1(b), which is not in force before 2024-03-01
    book:8: broken reference: rule 5.2 cites rule 5.1(b)(ii), which is not in force before 2024-03-01

    """
  with_files(book, months, () => {
    expect run_command("check book list") == CommandResult { exit_code: 1, stdout: expected }
  })
}

test "a heading with the whole number doesn't hide a paragraph that's in force" with scenarios {
  book = """
    ## 5.1: Order types
    (a) Limit orders are accepted.
    \{from Mar: (b) Stop orders are accepted.}
    ### 5.1(b) until Feb: Stops
    Stop orders are accepted.

    ## 5.2: Triggers
    See Rule \{ref 5.1(b)}.
    """
  with_files(book, months, () => {
    expect run_command("check book list") == CommandResult {
      exit_code: 1,
      stdout: "book:8: broken reference: rule 5.2 cites rule 5.1(b), which is not in force from 2024-02-01 until 2024-03-01 (29 days)\n",
    }
  })
}

test "an inner rule's wording doesn't hide a repealed paragraph" with scenarios {
  book = """
    ## 5.1: Order types
    (a) Limit orders are accepted.
    \{until Feb: (b) Stop orders are accepted.}
    ### 5.1.01: Guidance
    (b) Sizes are in lots.
    ### (c): Icebergs
    ## 5.2: Triggers
    See Rules \{ref 5.1(b)}, \{ref 5.1.01(b)} and \{ref 5.1(c)}.
    """
  with_files(book, months, () => {
    expect run_command("check book list") == CommandResult {
      exit_code: 1,
      stdout: "book:8: broken reference: rule 5.2 cites rule 5.1(b), which is not in force from 2024-02-01 onward\n",
    }
  })
}

test "a top-level heading (b) is no paragraph of the rule before it" with scenarios {
  book = """
    # 4: Triggers
    See Rule \{ref 5(b)}.
    # 5: Order types
    (a) Limit orders are accepted.
    # (b): Annex
    """
  with_files(book, months, () => {
    expect run_command("check book list") == CommandResult {
      exit_code: 1,
      stdout: "book:2: broken reference: rule 4 cites rule 5(b), which is not in the rulebook, on every day\n",
    }
  })
}
