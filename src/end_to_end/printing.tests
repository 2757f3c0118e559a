// The words, spaces and line breaks that show prints.
import server/scenarios { CommandResult, run_command, write_file }
import ../main { months, with_files }

test "show tells apart the days at each end of the calendar" with scenarios {
  book = `{until First: a | from First until Last: b | from Last: c}`
  with_files(book, "First effective 0000-01-02\nLast effective 9999-12-31", () => {
    (date, text) =
      each(("0000-01-01", "a"), ("0000-01-02", "b"), ("9999-12-30", "b"), ("9999-12-31", "c"))
    expect run_command("show book list {date}") == CommandResult { stdout: "{text}\n" }
  })
}

test "words that start a line after a version's colon start one when printed" with scenarios {
  book = """
    # 5.1: Order types
    (a) Limit orders are accepted.\{from Feb:
    (b) Stop orders are accepted. \{from Feb:
      (i) They name a price.}
    }
    (c) Orders are filled \{until Mar: by time
    | from Mar: pro rata}.

    # 5.2: Triggers
    \{from Feb: See Rule \{ref 5.1(b)}.}
    """
  expected = """
    5.1 Order types
    (a) Limit orders are accepted.
    (b) Stop orders are accepted.
      (i) They name a price.
    (c) Orders are filled by time.

    5.2 Triggers
    See Rule 5.1(b).

    """
  with_files(book, months, () => {
    expect run_command("show book list 2024-02-15") == CommandResult { stdout: expected }
    write_file("book", "5\{from Feb:\n10 lots}")
    expect run_command("show book list 2024-02-15") == CommandResult { stdout: "5\n10 lots\n" }
  })
}

test "absent words leave no space in curly quotes, or before an ellipsis or a footnote"
    with scenarios {
  book = """
    # 4: Prices
    The “\{until Feb: firm} best price \{until Feb: band}” applies.
    At most 5 \{until Feb: lots}.[1]
    Wait \{until Feb: here}… or pay \{until Feb: 1}.5 cents.
    """
  with_files(book, months, () => {
    expect run_command("show book list 2024-02-15") == CommandResult {
      stdout: "4 Prices\nThe “best price” applies.\nAt most 5.[1]\nWait… or pay .5 cents.\n",
    }
  })
}

test "an overlap, an apostrophe and a word that ends like a keyword all print as they should"
    with scenarios {
  book = """
    # 4: Size
    At most \{until Mar: 500 | from Feb: 900} lots.
    Limits of the \{until Feb: late} ’90s apply\{from Feb: , and therefrom Mar: fees}.
    """
  problem = `book:2: overlap: a passage in rule 4 has 2 versions from 2024-02-01 until 2024-03-01 (29 days): "until Mar" (line 2), "from Feb" (line 2)`
  with_files(book, months, () => {
    expect run_command("show book list 2024-02-15") == CommandResult {
      exit_code: 1,
      stdout: "4 Size\nAt most \{500 | 900} lots.\nLimits of the ’90s apply, and therefrom Mar: fees.\n",
      stderr: "rulebook: {problem}\n",
    }
  })
}
