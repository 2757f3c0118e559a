# Reviews

## 2027-01-07, at 659ebdd: no bug found

### What I tried

- 10,000 generated rulebooks against a separate day-by-day model, with all eight kinds of notice
  line, nested braces, paragraphs and each line ending. The built program agreed on `show`'s words,
  the whole book's warnings, `history`'s text, and the days of every gap, overlap and broken
  reference. 20,000 more, of jumbled markup and odd characters, caused no panic.
- By hand: malformed dates and the calendar's ends, spacing around absent words, escapes, text that
  looks like a label or a heading, UTF-16, empty and swapped files, pipes, and lost output.
- Large inputs. Those that I timed from test/large.sh took under a second. A chapter of 1,000 rules
  with 1,000 dates has a history of 330 MB, which took 1.5 s and 840 MB. The slowest was 9 s, for a
  cited paragraph with 50,000 copies in 2,500 separate periods, which no real rulebook would have.

### For the owner to decide

README.md or NOTES.md allows each of these, so I don't count them as bugs. I saw each one, and the
ones that matter most come first. `N` takes effect on 2024-02-01, and `⏎` is a line break.

1. **A reference to a missing paragraph is reported, though your ticket says that it isn't.** With
   `# 5.1: Types⏎(a) Limits.`, `{ref 5.1(b)}` is "not in the rulebook, on every day". The ticket has
   no command complain while 5.1 is in force and isn't empty. This is the first question in
   NOTES.md. It catches repealed paragraphs, but your false alarm stays for one that's written as
   `- (b) Stops.` or `(a) Limits. (b) Stops.` Do you want these reports?
2. **A rule can vanish with no report when its replacement is stayed.** Take
   `# 7 until A: Old⏎# 7 from B: New`, where both notices take effect on 2024-03-01, and add
   `S suspends B on 2024-03-01`. From that day there's no rule 7, but `check` and `show` of the whole
   book exit 0 with no warning, unless something cites it. It counts as repealed. `check` is also
   silent if B is withdrawn, or is suspended later and not resumed. Should that be a gap, as it is
   in braces?
3. **A line break just inside a brace is dropped, which joins lines and even numbers.**
   `At most 5{from N:⏎10 lots}` prints `At most 510 lots`, with no warning.
   `(a) Limits.{from N:⏎(b) Stops.⏎}` prints `(a) Limits.(b) Stops.`, and then `{ref 5.1(b)}` is
   "not in the rulebook" while those words are in force. Only NOTES.md tells of the dropping. Should
   the break be kept?
4. **Another line with the same label hides a repealed paragraph.** If rule 5.1 has
   `{until N: (b) Stops.}`, then `{ref 5.1(b)}` should be reported from N onward. But `check` exits 0
   if a sentence happens to wrap as `See paragraph⏎(b) below.`, or if an inner rule 5.1.1 has a `(b)`
   of its own, which is the second question in NOTES.md. An indented roman `(i)` hides a repealed
   letter `(i)` in the same way. Is that good enough?
5. **A paragraph that loses its heading is warned of while it's in force.** With
   `# 5.1: Types⏎{from N: (b) Stops.}⏎## 5.1(b) until N: Stops`, `show` prints `(b) Stops.` from N
   onward, and warns that 5.1(b) "is not in force". The ticket says that the heading wins, and also
   that you're never warned of a paragraph in force. Which should hold here?
6. **Characters that can't be seen can lose a date or an overlap, with no warning.** After words
   and a vertical tab, a form feed or U+2028, which some editors show as a line break,
   `# 7 from N: Blocks` is words. So it's printed before N too. In the list, a line after U+2028
   becomes part of the title before it. And a zero-width space after a heading's `7` makes another
   rule, so its overlap with rule 7 isn't found. Should these be refused?
7. **A notice that's named like `#12` is a comment.** `#12 postpones N to 2024-05-01` is skipped
   with no warning, so `show` prints N's wording three months early. Do your notices ever have such
   names?

## 2027-01-07, at e2efb1e: one cosmetic bug

Below, `N` takes effect on 2024-02-01, `B` on 2024-03-01, and `⏎` is a line break.

### What I tried

I looked where the review above didn't, and used the release build too.

- 12,000 generated rulebooks against a new model, written from README.md and NOTES.md. The program
  agreed on the warnings and exit codes of `show --rule` and `history`, on each history entry's
  notice lines, on every line of `check` word for word, and on the line of 8,853 refused lists.
- 6,000 rulebooks with labels that resemble each other, such as `(i)`, `(ii)`, `(1)` and `(10)`,
  among escapes and odd indents. A paragraph was warned of just when `show` printed no line for it.
  The release and `stet build` gave the same output.
- By hand: quotation marks, footnotes and tables beside absent words, slips in the markup, joined
  files, a link, a folder, repeated options, names that aren't UTF-8, and a full or closed stderr.
- Large inputs of other shapes: a chapter of 500 rules restated 200 times, that book twice over,
  200,000 passages on one line, and a chapter that 1,000 trials interrupt. The slowest took 3.6 s.

### The bug

**Absent words leave a space before some punctuation.** No word or date is wrong.

- Input: `# 4: Prices⏎The “best price {until N: band}” applies.`, with `show` on 2024-02-15.
- Right answer: `The “best price” applies.` NOTES.md says that absent words leave no "space before
  punctuation". Its one exception is a mark that runs on into a letter or a digit, as in `.5`. With
  round brackets in place of the quotation marks, the space does go.
- What it did: it printed `The “best price ” applies.`, as did `history`. The space also stays
  before `"` and `…`, and before a full stop with a footnote: `At most 5 {until N: lots}.[1]` prints
  `At most 5 .[1]`.

### For the owner to decide

These follow on from the seven above. README.md or NOTES.md allows each one, but in each I saw
`check` exit 0, and `show` print the text with no warning. The ones that matter most come first.

8. **Rival wordings in separate braces are never an overlap.** On 2024-02-15,
   `{until B: (b) Stops are accepted.}⏎{from N: (b) Stops are refused.}` prints both paragraphs, and
   `At most {until B: 500}{from N: 900} lots.` prints `At most 500900 lots.` Only versions that share
   one pair of braces are compared. Should braces that touch, or paragraphs with one label, be too?
9. **A forgotten bar turns a version into words.** `At most {until N: 500 from N: 900} lots.` prints
   `At most 500 from N: 900 lots.` before N, and `At most lots.` from N onward. Should `from N:` in a
   version's words be refused, when N is a notice?
10. **A list item such as `#1:` is a heading, and frees later rules from their chapter's dates.** With
    `# 4 from N: Orders⏎## 4.1: Ties⏎#1: Price.⏎## 4.2: Icebergs`, rule 4.2 is printed before N,
    since it's now inside a rule 1. And `show --rule 4.1` leaves out `Price.` Writing `\#1` avoids
    it, but a slip goes unreported. Should a heading need a space after its `#`s?
11. **An amendment inside a withdrawn version is lost.** Take
    `# 7 until N: Old⏎# 7 from N: New⏎{from B: Report in 5 minutes.}`, and add
    `W withdraws N on 2024-01-20`. B takes effect, but its words are never in force, and rule 7's
    history doesn't mention it. Withdrawing N excuses all that's inside its version. Should words
    from a notice that does have effect still be reported as never in force?
12. **Inner rules belong only to the version just above them.** With
    `# 7 until N: Old⏎# 7 from N: New⏎## 7.1: Reports`, meant only to retitle the chapter, there's no
    rule 7.1 before N. Should you be told when one version has inner rules and another has none?
13. **A label that's left outside the braces hides a repeal.** With `(b) {until N: Stops.}` in rule
    5, `{ref 5(b)}` points at a bare `(b)` from N onward. A reference to a bare rule number is
    reported as empty. If you keep the reports in case 1, should this be one?
14. **Joining files that lack a last line break loses dates.** `Any size.# 7 from N: Blocks` is
    words, so it's printed before N too. In the list, the second file's first line becomes part of a
    title, as in `N effective 2024-02-01: Larger ordersX postpones N to 2024-05-01`, so N's wording
    is printed three months early. Do you join files? If so, should such lines be refused?
