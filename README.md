# Rulebook on Any Date

`rulebook` reads a trading rulebook that has dated passages, and the list of notices that dates
them. It prints the wording in force on any day or the history of one rule, and finds gaps,
overlaps and references to nothing.

Build it with `stet release -o out/rulebook`, and try it on the example:

    out/rulebook show examples/rulebook.txt examples/notices.txt 2022-03-15
    out/rulebook show examples/rulebook.txt examples/notices.txt 2021-05-31 --rule 4.1
    out/rulebook history examples/rulebook.txt examples/notices.txt 4.2
    out/rulebook check examples/rulebook.txt examples/notices.txt

The second command prints the rule as it stood before a postponed notice, and then a warning:

    4.1 Order size
    An order may be for at most 500 lots.
    A larger one is a block trade under Rule 7.2.
    rulebook: examples/rulebook.txt:7: broken reference: rule 4.1 cites rule 7.2, which is not in force from 2021-03-01 until 2021-06-01 (92 days)

**`until` always excludes its day,** in both files and in all output.

## The list of notices

    # A comment
    N21-04 effective 2021-03-01: Larger orders
    N21-06 postpones N21-04 to 2021-06-01
    T22-01 trial 2022-01-10 until 2022-07-11: Pro-rata matching
    N22-09 extends T22-01 until 2022-10-03

A notice *has effect* from its day onward, or for a trial, up to its expiry. The title after the
colon is optional. A postponement or an extension comes below the line that it changes, and can
only move a day later. To move both of a trial's days, write `postpones T to DATE until DATE`.

Four more lines act on a notice from their day onward, that day included:

    N22-11 suspends N21-04 on 2022-04-01: Stayed on appeal
    N22-12 resumes N21-04 on 2022-05-02
    N22-15 adopts T22-01 on 2022-10-03: Made permanent
    N23-07 withdraws N21-04 on 2023-09-01

| The line | From its day | It's refused |
|-|-|-|
| `suspends` | The notice has no effect, so the wording that it ended returns. On its starting day, this puts it off until further notice. | If the notice has no effect that day. |
| `resumes` | It has effect again. A trial keeps its expiry. Extending a suspended trial moves the expiry, and doesn't resume it. | If it isn't suspended, or is a trial that has expired by that day. |
| `withdraws` | It has no effect, for good. On or before its starting day, this means that it never has any. | If it's a trial that has expired by that day. |
| `adopts` | The trial has effect with no expiry, whether it was running, suspended or expired. Days that it had lost stay lost. For later lines it's no longer a trial. | If it isn't a trial, or on or before its starting day. |

Each comes below the line that dates its notice, and has a later day than the last of the four for
that notice. A notice can't be postponed after any of them, and no line can act on one that's
withdrawn. What a notice's own lines did to others stands, even if it's suspended or withdrawn.

When one of the four starts or stops a notice's effect, a history says so. An adoption with no
break makes no entry, but the trial's "takes effect" line always tells of it:

    - N21-04 is suspended by N22-11: Larger orders
    - T22-01 takes effect as a trial, adopted on 2022-10-03 by N22-15: Pro-rata matching

## The rulebook

    # 4: Orders

    ## 4.1 from N21-04: Order size
    At most {until T22-01: 500 | from T22-01: 1,000} lots, but see Rule {ref 7.2}.

| Write | For |
|-|-|
| `## 4.1: Title` | A rule, which runs up to the next heading with as many `#`s or fewer. It starts a line. |
| `## 4.1 from A until B: Title` | A dated rule. Use the number again for another version. |
| `{from A until B: text}` | Dated words or paragraphs, which may nest. Either `from` or `until` may be left out. |
| `{until A: old \| from A: new}` | Versions of the same words, of which one should be in force at a time. |
| `from A, B` or `until A, B` | A passage that either notice begins, or ends. |
| `{ref 7.2}` | A cross-reference, which prints as `7.2`. |
| `{ref 5.1(b)}` | A reference to paragraph (b) of rule 5.1, which prints as `5.1(b)`. |

A passage is in force on a day if one of its `from` notices has effect (or it names none), none of
its `until` notices does, and its parent is in force. So wording that a trial ended returns when
the trial expires. To print a brace, a bar, a `#`, a colon or a backslash that would be markup, put
a backslash before it.

A version whose words hold a mark, as in `{until N: 500 from N: 900}`, is refused, since it has
probably lost a bar. A mark is `from` or `until`, then only notices that the list dates, then a
colon. So `until 16:30` is words, and so are `from N\:` and anything outside dated braces.

A line that has only whitespace, or control or format characters such as a direction mark, before a
`#` is refused. So is one whose opening `#`s have no space or tab after them, such as the list item
`#1: Price`. Remove the indent or add the space if it's a heading, or write `\#` if it isn't. A `#`
after other text is words.

A *paragraph* is a line of a rule's own wording that starts with its label, which is one or more
ASCII letters or digits in round brackets. It needs no heading:

    ## 5.1: Order types
    (a) Limit orders are accepted.
    (b) Stop orders are accepted.

    ## 5.2: Triggers
    An order under Rule {ref 5.1(b)} is triggered by a trade.

An inner rule's wording doesn't count for the rule around it, but a heading that's numbered `(b)`
directly inside 5.1 does.

If any heading has the whole number, as in `### 5.1(b): Stops`, the reference is to that rule, except
on days when rule 5.1 has the paragraph. Only the last label comes off, so `{ref 5.1(b)(ii)}` needs
a heading `5.1(b)`. `show --rule` and `history` take only a heading's number.

## Problems

| `check` reports | When |
|-|-|
| gap, in braces | They have two or more versions, and none is in force though their parent is. |
| gap, in a rule | No version is in force, though one was before, one is to come, and their parent is. |
| overlap | Several versions are in force. `show` prints them all, and words as `{one \| other}`. |
| broken reference | A reference is in force, and its rule isn't, or is empty, or lacks the paragraph that it cites. |
| never in force | A passage has no day at all, as when a postponement takes its start past its end. It isn't reported if it has `from` notices and none of them ever has effect. |

So `{until A: 500 | from A until B: 900}` has a gap from B onward. To say that words were added or
repealed on purpose, give those days an empty version, or put dated braces around the versions:

    Orders are {until A: small | from A until B: large | from B: } ones.
    {from A: At least {until B: 5 | from B: 10} lots.}

Braces or a rule with one version have no gaps, and a rule whose last version ends is repealed. But
a version is still *to come* if it would be in force, that day or later, were it not for the
`suspends`, `resumes` and `withdraws` lines of some or all of the notices. So a rule whose
replacement is stayed has a gap. The report names only versions that really are in force at some
time.

A rule is *empty* on a day when it's in force, but no title, words, reference or inner rule is in
force in any of its versions. An empty version closes a gap, but a reference to it is still broken.
Any words count, so a reference to a rule that only says "[Deleted]" isn't reported.

`show` and `history` warn on standard error of the problems with what they print. The exit code is
0 if there are none, 1 for problems or a rule that isn't in force on the day, 2 for bad input or an
unknown rule, and 3 if output was lost.

### What isn't reported

- Only versions in one pair of braces are compared, as are those of one rule. Rival wordings in
  separate braces are never an overlap, so `{until B: 500}{from N: 900}` can print `500900`.
- A bare label counts as a paragraph. With `(b) {until N: Stops.}`, a reference to (b) isn't
  reported from N onward. Put the label inside the braces.
- An amendment inside a withdrawn notice's version isn't reported, though it's never in force.
- Any line that starts with a label counts as that paragraph. So a sentence that happens to wrap just
  before `(b)` hides a repealed paragraph (b), and a roman `(i)` hides a repealed letter `(i)`.
- Inner rules belong only to the version just above them. If you retitle a chapter with a second
  heading, and write its rules only below that one, they aren't in force before it.
- A line of the list that starts with `#` is a comment, even if it's from a notice named `#12`.
- A vertical tab, a form feed or U+2028 doesn't end a line, though some editors show it so. After
  words and one of those, a heading is read as more words and a notice's line as more of a title, so
  its dates are lost. The same happens when you join two files and the first has no last line break.
- A zero-width space in a rule's number makes it another rule, so an overlap between the two is missed.

## What's proved, and what's tested

The proofs cover every rulebook and every day, but not every step. For all of the rules below,
these steps are only tested:

- **Reading the files:** the words, dates and numbers, which notice a line or a mark names, what's
  inside what, which versions share a pair of braces, and refusing bad input, such as a lost bar or
  a list item that looks like a heading, with its line.
- **Finding the days when a lettered paragraph is in force.** The proofs take those days on trust. So
  it's tested, and not proved, that a missing paragraph is always reported and that one in force
  never is.
- **Printing the answer:** that every problem, warning and history entry is printed, with the right
  words and dates. The command line and the exit codes are also only tested.

| Proved | Only tested |
|-|-|
| A passage is in force on exactly the days that its notices give: with its starting day, without its ending day, and never without its parent. | |
| A postponement takes away exactly the days before its new one. An extension adds exactly the days up to its new expiry, or none if the trial is suspended. Passages follow the dates as they stand at the end of the list. | That other notices are left alone, here and in the next row. |
| A notice can be suspended, resumed, withdrawn or adopted just when "The list of notices" allows it, and then has exactly the days given there. Nothing changes for it before the line's day, and a withdrawn notice never comes back. | |
| On a day when a notice has no effect, it neither begins nor ends any passage. | |
| `show` prints the same text for two days when the same notices have effect. So, other notices aside, the earlier wording returns after a trial, and a postponed notice changes nothing early. | |
| A change to the list leaves the whole book's text alone on any day when the same notices still have effect. | That the rulebook is read in the same way with both lists. |
| `show` prints just the words in force in the book or the rule, each once and in order, with braces around words that overlap. A reference prints its whole number, label included. | Spaces and line breaks, and so that words don't run together. Which words a brace or a bar stands beside. |
| Every gap, overlap and broken reference is found on exactly its days, including a gap that a suspension or withdrawal leaves in a rule. A gap in a rule names only versions that are in force at some time, and an overlap names exactly those in force. A broken reference has its line and the right reason: not in the rulebook, not in force or empty. | That the days found for a notice without its `suspends`, `resumes` and `withdraws` lines are those of the shorter list. That a gap names the nearest versions, the lines of the other problems, and that a run of days makes one report. |
| A reference with a label is checked against the rule before its last label, unless a heading has the whole number. Then it's checked against that heading, except on the days found for the paragraph. | |
| Every outermost passage that's never in force is found, unless it has `from` notices and none of them ever has effect. | |
| `check` finds nothing but those four kinds of problem, and calls a book clean just when it has none. Problems are in order of line, and then of date. | |
| `show` and `history` give at least one warning if their wording has a broken reference or a gap in braces, or is in one side of an overlap, even a whole chapter's. A clean book gets no warning, unless the rule isn't in force on the day. | Which warnings are given. That they warn of a gap in a rule, or of a passage that's never in force. |
| A history's entries cover the calendar in order. Each has the text that `show` prints on every one of its days, which differs from that of the entry before. | |
| A notice that a history's entry lists did start or stop having effect on the entry's first day, for the reason given. | Which of that day's notices are listed, and so that none is left out. |

The proofs are about runs that finish, and don't rule out a crash or a hang. Some indexes and sums
are checked at run time, as is that a period ends after it starts. If such a check fails, the
program stops.

All three commands are compared with a day-by-day model on generated rulebooks: `check` and every
warning word for word, `show` but for its whitespace, and `history` against `show` and the model's
notices. A notice's days, reasons and refusals are compared with the model for every sequence of
later lines within six days. A paragraph's days are also compared with the lines that `show` prints,
and the gaps in a replaced rule with what it prints for shorter lists. test/large.sh runs the
commands on 50,000 rules (7 MB), with and without paragraphs or stayed replacements, and on a notice
that's suspended 100,000 times. Measured by hand, each takes under a second and about 200 MB at most.

Thousands of versions of one rule are slow, since the time grows with the square of their number.
With 8,000, `check` takes about 2 s, and that rule's `history` about 10 s. Time and memory also grow
with a notice's suspensions multiplied by the passages that depend on it.
