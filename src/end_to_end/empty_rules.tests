// References to rules that are empty.
import server/scenarios { CommandResult, run_command }
import ../main { months, with_files }

test "a reference to an empty rule is broken, apart from the days when it isn't in force"
    with scenarios {
  book = """
    # 4: Size
    Larger orders come under Rule \{ref 7}.

    # 7 until Jan: Blocks
    Report within 15 minutes.

    # 7 from Jan until Feb:

    # 7 from Mar: Blocks
    Report within 5 minutes.
    """
  problems = [
    "book:2: broken reference: rule 4 cites rule 7, which is empty from 2024-01-01 until 2024-02-01 (31 days)",
    "book:2: broken reference: rule 4 cites rule 7, which is not in force from 2024-02-01 until 2024-03-01 (29 days)",
    `book:9: gap: rule 7 has no version from 2024-02-01 until 2024-03-01 (29 days), between "from Jan until Feb" (line 7) and "from Mar" (line 9)`,
  ]
  with_files(book, months, () => {
    expect run_command("check book list")
      == CommandResult { exit_code: 1, stdout: "{problems.join("\n")}\n" }
    expect run_command("show book list 2024-01-31 --rule 4") == CommandResult {
      exit_code: 1,
      stdout: "4 Size\nLarger orders come under Rule 7.\n",
      stderr: "rulebook: {problems[0]}\n",
    }

    history = run_command("history book list 4")
    expect history.exit_code == 1
    expect history.stderr == "rulebook: {problems[0]}\nrulebook: {problems[1]}\n"
  })
}

test "a rule is empty once its words and its inner rules have gone" with scenarios {
  book = """
    # 4: Size
    See Rules \{ref 7}, \{ref 8} and \{ref 9}.

    # 7:
    ## 7.1 until Mar: Blocks

    # 8:
    \{until FebTrial: Report within 5 minutes.}

    # 9: [Deleted]
    """
  expected = """
    book:2: broken reference: rule 4 cites rule 8, which is empty from 2024-02-01 until 2024-04-01 (60 days)
    book:2: broken reference: rule 4 cites rule 7, which is empty from 2024-03-01 onward

    """
  with_files(book, months, () => {
    expect run_command("check book list") == CommandResult { exit_code: 1, stdout: expected }
  })
}
