// Which problems show and history warn of.
import server/scenarios { CommandResult, run_command }
import ../main { example_list, refusal, with_files }

test "a rule that isn't in force is told apart from one that never existed" with scenarios {
  with_files("# 1 from N21-04: Late", example_list, () => {
    expect run_command("show book list 2021-05-31 --rule 1")
      == CommandResult { exit_code: 1, stderr: "rulebook: rule 1 is not in force on 2021-05-31\n" }
    expect run_command("show book list 2021-06-01 --rule 1") == CommandResult { stdout: "1 Late\n" }
    expect run_command("show book list 2021-06-01 --rule 2")
      == refusal("the rulebook has no rule 2")
  })
}

test "every warning is printed" with scenarios {
  book = "# 1: \{ref 2} \{ref 3} \{ref 4}"
  with_files(book, example_list, () => {
    warnings = [2, 3, 4].map(
      number => "rulebook: book:1: broken reference: rule 1 cites rule {number}, which is not in the rulebook, on every day\n"
    )
    expect run_command("show book list 2021-01-01")
      == CommandResult { exit_code: 1, stdout: "1 2 3 4\n", stderr: warnings.join("") }
  })
}

test "each chapter is warned of a gap or an overlap that it shares with another" with scenarios {
  chapter = each("1", "2")
  (first, second, problem) = each(
    (
      "until N20-11",
      "from N21-04",
      `gap: rule 9 has no version from 2021-03-01 until 2021-06-01 (92 days), between "until N20-11" (line 2) and "from N21-04" (line 4)`,
    ),
    (
      "until N21-04",
      "from N20-11",
      `overlap: rule 9 has 2 versions from 2021-03-01 until 2021-06-01 (92 days): "until N21-04" (line 2), "from N20-11" (line 4)`,
    ),
  )
  book = "# 1:\n## 9 {first}:\n# 2:\n## 9 {second}:\n# 3:"
  with_files(book, example_list, () => {
    for command in ["show book list 2021-03-01 --rule", "history book list"] {
      warned = run_command("{command} {chapter}")
      expect warned.exit_code == 1 and warned.stderr == "rulebook: book:4: {problem}\n"
      unrelated = run_command("{command} 3")
      expect unrelated.exit_code == 0 and unrelated.stderr == ""
    }
  })
}

test "a rule is warned of an overlap in its chapter, on the days when it's one side of it"
    with scenarios {
  warning = `rulebook: book:3: overlap: rule 4 has 2 versions from 2021-03-01 until 2021-06-01 (92 days): "until N21-04" (line 1), "from N20-11" (line 3)`
  book = "# 4 until N21-04:\n## 4.1: 500 lots\n# 4 from N20-11: No limit\n## 4.2 from N21-04: Later"
  with_files(book, example_list, () => {
    expect run_command("show book list 2021-03-01 --rule 4.1")
      == CommandResult { exit_code: 1, stdout: "4.1 500 lots\n", stderr: "{warning}\n" }
    history = run_command("history book list 4.1")
    expect history.exit_code == 1 and history.stderr == "{warning}\n"

    expect run_command("show book list 2021-02-28 --rule 4.1").exit_code == 0
    expect run_command("history book list 4.2").exit_code == 0
  })
}

test "a rule's history warns that its chapter is never in force" with scenarios {
  book = "# 4 from N21-04 until N20-11:\n## 4.1: 500 lots"
  with_files(book, example_list, () => {
    expect run_command("history book list 4.1") == CommandResult {
      exit_code: 1,
      stdout: "Not in force on every day\n",
      stderr: "rulebook: book:1: never in force: \"from N21-04 until N20-11\" (line 1) in rule 4\n",
    }
  })
}
