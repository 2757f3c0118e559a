// What the tests of single modules share.
import ./notices
import ./rulebook { Rulebook }

// A test's rulebook is read with this list, unless it gives another.
pub const usual_list = """
  A effective 2020-01-01
  B effective 2020-01-20
  P postpones B to 2020-02-01
  AlsoB effective 2020-02-01
  C effective 2020-03-01
  T trial 2020-01-10 until 2020-02-10

  """

pub fn parsed(book: Str, list: Str = usual_list) -> Rulebook {
  rulebook.parse(book, notices.parse(list))
}

// Says where and why the rulebook or the list is refused, or else that both are accepted.
pub fn refusal_of(book: Str = "", list: Str = usual_list) -> Text {
  _ = parsed(book, list) catch e { return "{e.line}:{e.column}: {e.message}" }
  "accepted"
}
