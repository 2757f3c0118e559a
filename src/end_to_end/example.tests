// Each command's answers for the example in examples/.
import server/scenarios { CommandResult, run_command, write_file }
import ../main { example_book, example_list, refusal, with_files }

const broken_reference = "book:7: broken reference: rule 4.1 cites rule 7.2, which is not in force from 2021-03-01 until 2021-06-01 (92 days)\n"
const overlap = "book:18: overlap: a passage in rule 4.3 has 2 versions from 2023-02-06 until 2023-02-13 (7 days): \"until N23-02\" (line 18), \"from N23-01\" (line 18)\n"
const gap = "book:25: gap: rule 7.2 has no version from 2021-03-01 until 2021-06-01 (92 days), between \"until N20-11\" (line 22) and \"from N21-04\" (line 25)\n"

test "show prints the whole rulebook for a day" with scenarios {
  expected = """
    Northbank Futures Exchange: Trading Rules

    4 Orders

    4.1 Order size
    An order may be for at most 500 lots.
    A larger one is a block trade under Rule 7.2.

    4.2 Priority
    Orders at the same price are filled in the order of their arrival.

    4.3 Cancellation
    An order may be canceled until 16:30.

    7 Trades off the book

    7.2 Block trades
    A block trade must be reported within 15 minutes.

    """
  with_files(example_book, example_list, () => {
    expect run_command("show book list 2021-02-28") == CommandResult { stdout: expected }
  })
}

test "an extended trial's wording lasts up to its expiry, and the earlier one returns"
    with scenarios {
  usual = "4.2 Priority\nOrders at the same price are filled in the order of their arrival.\n"
  trial = """
    4.2 Priority
    Orders at the same price are filled in proportion to their size.

    An order that first set the best price is filled before all others.

    """
  with_files(example_book, example_list, () => {
    expect run_command("show book list 2022-01-09 --rule 4.2") == CommandResult { stdout: usual }
    expect run_command("show book list 2022-01-10 --rule 4.2") == CommandResult { stdout: trial }
    expect run_command("show book list 2022-10-02 --rule 4.2") == CommandResult { stdout: trial }
    expect run_command("show book list 2022-10-03 --rule 4.2") == CommandResult { stdout: usual }
  })
}

test "show warns of the problems with what it prints on that day" with scenarios {
  with_files(example_book, example_list, () => {
    expect run_command("show book list 2023-02-12 --rule 4.3") == CommandResult {
      exit_code: 1,
      stdout: "4.3 Cancellation\nAn order may be canceled until \{16:30 | 17:00}.\n",
      stderr: "rulebook: {overlap}",
    }

    expect run_command("show book list 2023-02-13").exit_code == 0
    expect run_command("show book list 2021-03-01").stderr
      == "rulebook: {broken_reference}rulebook: {gap}"
    expect run_command("show book list 2021-03-01 --rule 7").stderr == "rulebook: {gap}"
    expect run_command("show book list 2021-03-01 --rule 4.2").exit_code == 0
  })
}

test "history tells of a trial, its extension and the wording that returns" with scenarios {
  expected = """
    In force before 2022-01-10
        4.2 Priority
        Orders at the same price are filled in the order of their arrival.

    In force from 2022-01-10 until 2022-10-03 (266 days)
    - T22-01 takes effect as a trial: Pro-rata matching
        4.2 Priority
        Orders at the same price are filled in proportion to their size.

        An order that first set the best price is filled before all others.

    In force from 2022-10-03 onward
    - T22-01 expires, extended from 2022-07-11 by N22-09: Pro-rata matching
        4.2 Priority
        Orders at the same price are filled in the order of their arrival.

    """
  with_files(example_book, example_list, () => {
    expect run_command("history book list 4.2") == CommandResult { stdout: expected }
    expect run_command("history book list 4.9") == refusal("the rulebook has no rule 4.9")
  })
}

test "history tells of a postponement and the gap that it left" with scenarios {
  expected = """
    In force before 2021-03-01
        7.2 Block trades
        A block trade must be reported within 15 minutes.

    Not in force from 2021-03-01 until 2021-06-01 (92 days)
    - N20-11 takes effect: Old block trade rule withdrawn

    In force from 2021-06-01 onward
    - N21-04 takes effect, postponed from 2021-03-01 by N21-06: Larger orders and faster reports
        7.2 Block trades
        A block trade must be reported within 5 minutes.

    """
  with_files(example_book, example_list, () => {
    expect run_command("history book list 7.2")
      == CommandResult { exit_code: 1, stdout: expected, stderr: "rulebook: {gap}" }
  })
}

test "check lists what a postponement broke, and an overlap" with scenarios {
  with_files(example_book, example_list, () => {
    expect run_command("check book list")
      == CommandResult { exit_code: 1, stdout: broken_reference + overlap + gap }
    write_file("empty", "")
    expect run_command("check empty empty") == CommandResult {}
  })
}

const readme: Str = embed "../../README.md"

// Returns each run of indented lines in the README's worked example, less the indent.
fn readme_samples() -> List<Text> {
  section = readme.split_text("\n## ").get(1) else panic("the README starts with its example")
  var samples: List<Text> = [""]
  for line in section.lines() {
    edit sample = samples.last() else panic("there's always one")
    if line.is_empty() or line.starts_with("    ") {
      sample.add("{line.trim_prefix("    ")}\n")
    } else {
      samples.push("")
    }
  }

  samples.map(sample => Text(sample.trim())).filter(sample => not sample.is_empty())
}

test "the README's example quotes both files, and runs as it's shown" with scenarios {
  samples = readme_samples()
  [_, book_lines, list_lines, show, shown, history, check] =
    samples else panic("the example has seven samples")
  expect example_book.contains(book_lines) and example_list.contains(list_lines)

  commands = [show, history, check].map(
    command => command.trim_prefix("out/rulebook ")
      .replace("examples/rulebook.txt examples/notices.txt", "book list")
  )
  with_files(example_book, example_list, () => {
    expect run_command(commands[0]) == CommandResult { stdout: "{shown}\n" }
    expect run_command(commands[1]).exit_code == 0
    expect run_command(commands[2]).stdout.lines().size == 3
  })
}
