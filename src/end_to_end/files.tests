// Line endings and byte-order marks in the files, and output that's lost.
import server/scenarios { CommandResult, run_command, start_command, write_file }
import ../main { example_book, example_list, months, with_files }

test "a byte-order mark and other line endings change nothing" with scenarios {
  ending = each("\r\n", "\r")
  with_files(example_book, example_list, () => {
    expected = run_command("show book list 2022-02-01")
    write_file("book", "\u{feff}" + example_book.replace("\n", ending))
    write_file("list", "\u{feff}" + example_list.replace("\n", ending))
    expect run_command("show book list 2022-02-01") == expected
  })
}

test "the two files may have different line endings" with scenarios {
  book = "\u{feff}# 4 until Mar: Orders\r\n## 4.1: Size\r\nAt most 500 lots.\r\n# 4 from Feb: No limit\r\n"
  problem = `book:4: overlap: rule 4 has 2 versions from 2024-02-01 until 2024-03-01 (29 days): "until Mar" (line 1), "from Feb" (line 4)`
  with_files(book, "\u{feff}" + months.replace("\n", "\r"), () => {
    expect run_command("show book list 2024-02-15 --rule 4.1") == CommandResult {
      exit_code: 1,
      stdout: "4.1 Size\nAt most 500 lots.\n",
      stderr: "rulebook: {problem}\n",
    }
  })
}

test "a chapter keeps its dates when files with byte-order marks are joined" with scenarios {
  book = "\u{feff}# 4: Orders\n" + "\u{feff}# 7 from N21-04: Trades\n## 7.2: Blocks\n"
  with_files(book, example_list, () => {
    expect run_command("show book list 2021-05-31") == CommandResult { stdout: "4 Orders\n" }
  })
}

type Offset = Int where 0 <= it <= 1000

// The example is ASCII, so any offset is between two characters.
fn with_byte_order_marks(text: Str, offsets: [Offset]) -> Text {
  var marked: Text = text
  for at in offsets.map(offset => offset % (text.size + 1)).sorted().reversed() {
    marked.insert(at, "\u{feff}")
  }

  marked
}

test "byte-order marks change no answer, wherever they are" (
  in_book: List<Offset>,
  in_list: List<Offset>,
) with scenarios {
  commands = ["show book list 2022-02-01", "history book list 4", "check book list"]
  with_files(example_book, example_list, () => {
    expected = commands.map(command => run_command(command))
    write_file("book", with_byte_order_marks(example_book, in_book))
    write_file("list", with_byte_order_marks(example_list, in_list))
    expect commands.map(command => run_command(command)) == expected
  })
}

test "output that's lost is reported, whatever printed it" with scenarios {
  command = each(
    "show book list 2021-01-01",
    "history book list 4.2",
    "check book list",
    "--help",
    "-h",
    "help",
    "show --help",
  )
  with_files(example_book, example_list, () => {
    process = start_command(command)
    process.close_output()
    expect process.wait_for_exit(1m) == 3
  })
}
