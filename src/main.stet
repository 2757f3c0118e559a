// The command line, and all reading and printing.
import cli
import io
import scan
import time
import ./commands { Answer, UnknownRule }
import ./notices
import ./rulebook

// Reads a rulebook with dated passages, and the list of notices that dates them.
data Options { command: Command }

type Command =
  // print the wording in force on a date, given as YYYY-MM-DD
  | show(rulebook: cli.File, notices: cli.File, date: time.Date, Show)
  // print each wording that a rule has had, with its dates and notices
  | history(rulebook: cli.File, notices: cli.File, rule: Text)
  // list gaps, overlaps, broken references and passages that are never in force
  | check(rulebook: cli.File, notices: cli.File)

data Show {
  rule: Text?,  // print only this rule, with the rules inside it
}

Options is cli.Cli { command as "COMMAND" }
Show is cli.Cli { rule as "--rule NUMBER" }

data BadInput { message: Text }

// Reads a file, with LF for each line ending and no byte-order marks, and parses it. Files that
// were joined can have one at the start of each part.
fn load<T: Owned>(file: cli.File, parse: fn(Str) -> T fails scan.ParseError) -> T {
  contents = io.read(file.path()) catch e { fail BadInput { message: e.unquoted().text() } }
  bytes = contents.replace("\r\n", "\n").replace("\r", "\n")
  text = bytes.utf8() else {
    index = bytes.split('\n').list().find_where(line => line.utf8() is none)
      else panic("a line break never splits a character")
    fail BadInput { message: "{file.text()}:{index + 1}: this line isn't UTF-8" }
  }

  parse(text.replace("\u{feff}", "")) catch e {
    fail BadInput { message: "{file.text()}:{e.line}:{e.column}: {e.message}" }
  }
}

fn load_rulebook(book_file: cli.File, list_file: cli.File) -> rulebook.Rulebook {
  list = load(list_file, notices.parse)
  load(book_file, text => rulebook.parse(text, list))
}

fn run(command: Command) -> Answer {
  match command {
    :show(book, list, date, show) =>
      commands.show(load_rulebook(book, list), book.text(), date.day_number(), show.rule)
    :history(book, list, rule) => commands.history(load_rulebook(book, list), book.text(), rule)
    :check(book, list) => commands.check(load_rulebook(book, list), book.text())
  }
}

fn print_message(message: Str) { io.print_error("rulebook: {message}") }

// Returns the exit code.
fn print_answer(answer: Answer) -> u8 {
  io.write_stdout(answer.output) catch e { return io.report(3, "rulebook: output was lost: {e}") }
  for warning in answer.warnings { print_message(warning) }
  if answer.is_clean { 0 } else { 1 }
}

fn main() -> u8 {
  // The help is printed as an answer, since cli has its own exit codes for lost output.
  options = cli.read<Options>("rulebook", prints_help: false) catch e {
    if e.reason is not :help { return cli.report(e) }
    return print_answer(Answer { output: e.help.map(line => "{line}\n").join(""), is_clean: true })
  }

  answer = run(options.command) catch failure {
    match failure {
      BadInput(bad) => print_message(bad.message)
      UnknownRule(rule) => print_message("the rulebook has no rule {rule.number}")
    }

    return 2
  }

  print_answer(answer)
}
