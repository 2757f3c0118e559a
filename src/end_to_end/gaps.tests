// Gaps in braces and in rules, including those that a stay leaves.
import server/scenarios { CommandResult, run_command }
import ../main { months, with_files }

test "words that run out, or that start after their parent, leave a gap" with scenarios {
  book = """
    # 4: Size
    At most \{until Jan: 500 | from Jan until Mar: 900} lots.
    At least \{from Jan until Mar: 5 | from Mar: 10} lots.

    # 5 from Jan: Prices
    The tick is \{until Feb: 0.5 | from FebTrial: 0.1}.
    The fee is \{from Feb until Mar: 1 | from Mar: 2}.
    """
  gaps = [
    `book:2: gap: a passage in rule 4 has no version from 2024-03-01 onward, after "from Jan until Mar" (line 2)`,
    `book:3: gap: a passage in rule 4 has no version before 2024-01-01, ahead of "from Jan until Mar" (line 3)`,
    `book:6: gap: a passage in rule 5 has no version from 2024-04-01 onward, after "from FebTrial" (line 6)`,
    `book:7: gap: a passage in rule 5 has no version from 2024-01-01 until 2024-02-01 (31 days), ahead of "from Feb until Mar" (line 7)`,
  ]
  with_files(book, months, () => {
    expect run_command("check book list")
      == CommandResult { exit_code: 1, stdout: "{gaps.join("\n")}\n" }
    expect run_command("show book list 2024-03-01 --rule 4") == CommandResult {
      exit_code: 1,
      stdout: "4 Size\nAt most lots.\nAt least 10 lots.\n",
      stderr: "rulebook: {gaps[0]}\n",
    }

    history = run_command("history book list 5")
    expect history.exit_code == 1 and history.stderr == "rulebook: {gaps[2]}\nrulebook: {gaps[3]}\n"
  })
}

test "words and rules that are added or repealed on purpose leave no gap" with scenarios {
  book = """
    # 4: Size
    Orders are \{until Jan: small | from Jan until Mar: large | from Mar: } ones.
    \{from Jan: At least \{until Mar: 5 | from Mar: 10} lots.}
    \{from Jan until Mar: No icebergs.}

    # 5 from Jan until Feb: Fees
    The fee is 1.

    # 5 from Feb until Mar: Fees
    The fee is 2.
    """
  with_files(book, months, () => { expect run_command("check book list") == CommandResult {} })
}

test "check reports a chapter that's postponed to its end, and a gap between two chapters"
    with scenarios {
  book = """
    # 4 from Feb until Mar: Orders
    ## 4.1 from AlsoMar: Size
    # 5 until Mar: Old trades
    ## 9: Blocks
    # 6 from C: Trades
    ## 9: Blocks
    """
  expected = """
    book:1: never in force: "from Feb until Mar" (line 1) in rule 4
    book:6: gap: rule 9 has no version from 2024-03-01 until 2024-04-01 (31 days), between "undated" (line 4) and "undated" (line 6)

    """
  with_files(book, months + "C effective 2024-04-01\nX postpones Feb to 2024-03-01\n", () => {
    expect run_command("check book list") == CommandResult { exit_code: 1, stdout: expected }
  })
}

test "a rule whose replacement is stayed has a gap, which each command tells of" with scenarios {
  list = months + "S suspends AlsoMar on 2024-03-01\n"
  problem = `book:1: gap: rule 7 has no version from 2024-03-01 onward, after "until Mar" (line 1)`
  with_files("# 7 until Mar: Old\n# 7 from AlsoMar: New\n", list, () => {
    expect run_command("check book list") == CommandResult { exit_code: 1, stdout: "{problem}\n" }
    for command in ["show book list 2024-03-01", "history book list 7"] {
      warned = run_command(command)
      expect warned.exit_code == 1 and warned.stderr == "rulebook: {problem}\n"
    }
  })
}

test "a stay leaves a gap only while a rule with several versions has one to come" with scenarios {
  book = """
    # 7 until Mar: Old
    # 7 from AlsoMar: New
    # 8 until Mar: Old
    # 8 from N2: New
    # 9 until T, Mar: Old
    # 9 from T: Trial
    # 10 from N2: Only version
    # 11 until Feb: Old
    # 11 from AlsoMar until R: New
    """
  lines = """
    N2 effective 2024-03-01
    R effective 2024-04-01
    T trial 2024-01-08 until 2024-02-05
    S suspends AlsoMar on 2024-03-01
    W withdraws T on 2024-01-22
    W withdraws N2 on 2024-06-03
    """
  expected = """
    book:1: gap: rule 7 has no version from 2024-03-01 onward, after "until Mar" (line 1)
    book:4: gap: rule 8 has no version from 2024-06-03 onward, after "from N2" (line 4)
    book:8: gap: rule 11 has no version from 2024-02-01 until 2024-04-01 (60 days), after "until Feb" (line 8)

    """
  with_files(book, months + lines, () => {
    expect run_command("check book list") == CommandResult { exit_code: 1, stdout: expected }
  })
}

test "a rule whose repeal was withdrawn has a gap when it's stayed" with scenarios {
  lines = "R effective 2024-04-01\nW withdraws R on 2024-03-15\nS suspends AlsoMar on 2024-06-03\n"
  with_files("# 7 until Mar: Old\n# 7 from AlsoMar until R: New\n", months + lines, () => {
    expect run_command("check book list") == CommandResult {
      exit_code: 1,
      stdout: "book:2: gap: rule 7 has no version from 2024-06-03 onward, after \"from AlsoMar until R\" (line 2)\n",
    }
  })
}
