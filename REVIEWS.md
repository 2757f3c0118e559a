# Reviews

## 2027-01-07, at 659ebdd: no bug found

### What I tried

- 10,000 generated rulebooks against a separate day-by-day model, with all eight kinds of notice
  line, nested braces, paragraphs and each line ending. The built program agreed on `show`'s words,
  the whole book's warnings, `history`'s text, and the days of every gap, overlap and broken
  reference. 20,000 more, of jumbled markup and odd characters, caused no panic.
- By hand: malformed dates and the calendar's ends, spacing around absent words, escapes, text that
  looks like a label or a heading, UTF-16, empty and swapped files, pipes, and lost output.
- Large inputs. Those that I timed from test/large.sh took under a second. A chapter of 1,000 rules
  with 1,000 dates has a history of 330 MB, which took 1.5 s and 840 MB. The slowest was 9 s, for a
  cited paragraph with 50,000 copies in 2,500 separate periods, which no real rulebook would have.

### For the owner to decide

README.md or NOTES.md allows each of these, so I don't count them as bugs. I saw each one, and the
ones that matter most come first. `N` takes effect on 2024-02-01, and `⏎` is a line break.

1. **A reference to a missing paragraph is reported, though your ticket says that it isn't.** With
   `# 5.1: Types⏎(a) Limits.`, `{ref 5.1(b)}` is "not in the rulebook, on every day". The ticket has
   no command complain while 5.1 is in force and isn't empty. This is the first question in
   NOTES.md. It catches repealed paragraphs, but your false alarm stays for one that's written as
   `- (b) Stops.` or `(a) Limits. (b) Stops.` Do you want these reports?
2. **A rule can vanish with no report when its replacement is stayed.** Take
   `# 7 until A: Old⏎# 7 from B: New`, where both notices take effect on 2024-03-01, and add
   `S suspends B on 2024-03-01`. From that day there's no rule 7, but `check` and `show` of the whole
   book exit 0 with no warning, unless something cites it. It counts as repealed. `check` is also
   silent if B is withdrawn, or is suspended later and not resumed. Should that be a gap, as it is
   in braces?
3. **A line break just inside a brace is dropped, which joins lines and even numbers.**
   `At most 5{from N:⏎10 lots}` prints `At most 510 lots`, with no warning.
   `(a) Limits.{from N:⏎(b) Stops.⏎}` prints `(a) Limits.(b) Stops.`, and then `{ref 5.1(b)}` is
   "not in the rulebook" while those words are in force. Only NOTES.md tells of the dropping. Should
   the break be kept?
4. **Another line with the same label hides a repealed paragraph.** If rule 5.1 has
   `{until N: (b) Stops.}`, then `{ref 5.1(b)}` should be reported from N onward. But `check` exits 0
   if a sentence happens to wrap as `See paragraph⏎(b) below.`, or if an inner rule 5.1.1 has a `(b)`
   of its own, which is the second question in NOTES.md. An indented roman `(i)` hides a repealed
   letter `(i)` in the same way. Is that good enough?
5. **A paragraph that loses its heading is warned of while it's in force.** With
   `# 5.1: Types⏎{from N: (b) Stops.}⏎## 5.1(b) until N: Stops`, `show` prints `(b) Stops.` from N
   onward, and warns that 5.1(b) "is not in force". The ticket says that the heading wins, and also
   that you're never warned of a paragraph in force. Which should hold here?
6. **Characters that can't be seen can lose a date or an overlap, with no warning.** After words
   and a vertical tab, a form feed or U+2028, which some editors show as a line break,
   `# 7 from N: Blocks` is words. So it's printed before N too. In the list, a line after U+2028
   becomes part of the title before it. And a zero-width space after a heading's `7` makes another
   rule, so its overlap with rule 7 isn't found. Should these be refused?
7. **A notice that's named like `#12` is a comment.** `#12 postpones N to 2024-05-01` is skipped
   with no warning, so `show` prints N's wording three months early. Do your notices ever have such
   names?
