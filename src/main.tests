// What the tests in end_to_end/ share. They run the real main on a simulated machine.
import server/scenarios { CommandResult }

// The scene's commands can name the two files as `book` and `list`.
pub fn with_files(book: Str, list: Str, scene: fn()) {
  scenarios.run(main, autostart: false, files: [("book", book), ("list", list)], scene)
}

pub fn refusal(message: Str) -> CommandResult {
  CommandResult { exit_code: 2, stderr: "rulebook: {message}\n" }
}

pub const example_book: Str = embed "../examples/rulebook.txt"
pub const example_list: Str = embed "../examples/notices.txt"

// Each notice is named for the month in which it takes effect.
pub const months = """
  Jan effective 2024-01-01
  Feb effective 2024-02-01
  Mar effective 2024-03-01
  AlsoMar effective 2024-03-01
  FebTrial trial 2024-02-01 until 2024-04-01

  """

pub const priority_book = """
  # 4.2: Priority
  Orders are filled \{until T: by time | from T: pro rata}.
  \{from T: The first at the best price goes first.}
  """

pub const pro_rata_trial = "T trial 2024-05-01 until 2024-08-01: Pro-rata\n"
