# Rulebook on Any Date

`rulebook` reads a trading rulebook that has dated passages, and the list of notices that dates
them. It prints the wording in force on any day or the history of one rule, and finds gaps,
overlaps and references to nothing.

Build it with `stet release -o out/rulebook`, and try it on the example:

    out/rulebook show examples/rulebook.txt examples/notices.txt 2022-03-15
    out/rulebook show examples/rulebook.txt examples/notices.txt 2021-05-31 --rule 4.1
    out/rulebook history examples/rulebook.txt examples/notices.txt 4.2
    out/rulebook check examples/rulebook.txt examples/notices.txt

The second command prints the rule as it stood before a postponed notice, and then a warning:

    4.1 Order size
    An order may be for at most 500 lots.
    A larger one is a block trade under Rule 7.2.
    rulebook: examples/rulebook.txt:7: broken reference: rule 4.1 cites rule 7.2, which is not in force from 2021-03-01 until 2021-06-01 (92 days)

**`until` always excludes its day,** in both files and in all output.

## The list of notices

    # A comment
    N21-04 effective 2021-03-01: Larger orders
    N21-06 postpones N21-04 to 2021-06-01
    T22-01 trial 2022-01-10 until 2022-07-11: Pro-rata matching
    N22-09 extends T22-01 until 2022-10-03

A notice *has effect* from its day onward, or for a trial, up to its expiry. The title after the
colon is optional. A postponement or an extension comes below the line that it changes, and can
only move a day later. To move both of a trial's days, write `postpones T to DATE until DATE`.

Four more lines act on a notice from their day onward, that day included:

    N22-11 suspends N21-04 on 2022-04-01: Stayed on appeal
    N22-12 resumes N21-04 on 2022-05-02
    N22-15 adopts T22-01 on 2022-10-03: Made permanent
    N23-07 withdraws N21-04 on 2023-09-01

| The line | From its day | It's refused |
|-|-|-|
| `suspends` | The notice has no effect, so the wording that it ended returns. On its starting day, this puts it off until further notice. | If the notice has no effect that day. |
| `resumes` | It has effect again. A trial keeps its expiry. Extending a suspended trial moves the expiry, and doesn't resume it. | If it isn't suspended, or is a trial that has expired by that day. |
| `withdraws` | It has no effect, for good. On or before its starting day, this means that it never has any. | If it's a trial that has expired by that day. |
| `adopts` | The trial has effect with no expiry, whether it was running, suspended or expired. Days that it had lost stay lost. For later lines it's no longer a trial. | If it isn't a trial, or on or before its starting day. |

Each comes below the line that dates its notice, and has a later day than the last of the four for
that notice. A notice can't be postponed after any of them, and no line can act on one that's
withdrawn. What a notice's own lines did to others stands, even if it's suspended or withdrawn.

When one of the four starts or stops a notice's effect, a history says so. An adoption with no
break makes no entry, but the trial's "takes effect" line always tells of it:

    - N21-04 is suspended by N22-11: Larger orders
    - T22-01 takes effect as a trial, adopted on 2022-10-03 by N22-15: Pro-rata matching

## The rulebook

    # 4: Orders

    ## 4.1 from N21-04: Order size
    At most {until T22-01: 500 | from T22-01: 1,000} lots, but see Rule {ref 7.2}.

| Write | For |
|-|-|
| `## 4.1: Title` | A rule, which runs up to the next heading with as many `#`s or fewer. It starts a line. |
| `## 4.1 from A until B: Title` | A dated rule. Use the number again for another version. |
| `{from A until B: text}` | Dated words or paragraphs, which may nest. Either mark may be left out. |
| `{until A: old \| from A: new}` | Versions of the same words, of which one should be in force at a time. |
| `from A, B` or `until A, B` | A passage that either notice begins, or ends. |
| `{ref 7.2}` | A cross-reference, which prints as `7.2`. |
| `{ref 5.1(b)}` | A reference to paragraph (b) of rule 5.1, which prints as `5.1(b)`. |

A passage is in force on a day if one of its `from` notices has effect (or it names none), none of
its `until` notices does, and its parent is in force. So wording that a trial ended returns when
the trial expires. To print a brace, a bar, a `#` or a backslash that would be markup, put a
backslash before it.

A line that has only whitespace, or control or format characters such as a direction mark, before a
`#` is refused. Remove the indent if it's a heading, or write `\#` if it isn't. A `#` after other
text is words.

A *paragraph* is a line of a rule's wording that starts with its label, which is one or more ASCII
letters or digits in round brackets. It needs no heading:

    ## 5.1: Order types
    (a) Limit orders are accepted.
    (b) Stop orders are accepted.

    ## 5.2: Triggers
    An order under Rule {ref 5.1(b)} is triggered by a trade.

If any heading has the whole number, as in `### 5.1(b): Stops`, the reference is to that rule. Only
the last label comes off, so `{ref 5.1(b)(ii)}` needs a heading `5.1(b)`. `show --rule` and
`history` take only a heading's number.

## Problems

| `check` reports | When |
|-|-|
| gap, in braces | They have two or more versions, and none is in force though their parent is. |
| gap, in a rule | No version is in force, though one was before, one is after, and their parent is. |
| overlap | Several versions are in force. `show` prints them all, and words as `{one \| other}`. |
| broken reference | A reference is in force, and its rule isn't, or is empty, or lacks the paragraph that it cites. |
| never in force | A passage has no day at all, as when a postponement takes its start past its end. It isn't reported if it has `from` notices and none of them ever has effect. |

So `{until A: 500 | from A until B: 900}` has a gap from B onward. To say that words were added or
repealed on purpose, give those days an empty version, or put dated braces around the versions:

    Orders are {until A: small | from A until B: large | from B: } ones.
    {from A: At least {until B: 5 | from B: 10} lots.}

Braces with one version have no gaps, and a rule whose last version ends is repealed.

A rule is *empty* on a day when it's in force, but no title, words, reference or inner rule is in
force in any of its versions. An empty version closes a gap, but a reference to it is still broken.
Any words count, so a reference to a rule that only says "[Deleted]" isn't reported.

`show` and `history` warn on standard error of the problems with what they print. The exit code is
0 if there are none, 1 for problems or a rule that isn't in force on the day, 2 for bad input or an
unknown rule, and 3 if output was lost.

## What's proved, and what's tested

The proofs start from the passages and notices that were read from the files. They end at `show`'s
text, at the list of problems and at a history's entries. That `check` and `history` print all of
those is only tested. The proofs cover every rulebook and every day.

| Proved | Where the proof stops |
|-|-|
| Each passage is in force on exactly the days of the rule above: with its starting day, without its ending day, and never without its parent. | Reading its marks and finding its parent are only tested. |
| A postponement takes away exactly the days before its new one, and an extension adds exactly the days up to its new expiry, or none if the trial is suspended. Each mark has its notice's final days. | Reading those dates, and which notice they move, is only tested. |
| A notice is suspended, resumed, withdrawn or adopted just when the rules above allow it. It then has exactly the days that they give, and a withdrawn one never comes back. | Only tested: reading the line, finding its notice, and that it leaves other notices alone. |
| None of those four changes its notice's effect before the line's day. If two lists agree on which notices have effect on a day, `show` prints the same text for the whole book with both. | That the rulebook is read into the same passages with both lists is only tested. |
| On a day when a notice has no effect, it neither begins nor ends any passage. | |
| If each notice has effect on both of two days or on neither, `show` prints the same text for both. So the earlier wording returns after a trial, and a postponed notice changes nothing early. | |
| `show` prints just the words in force in the book or the rule, each once and in order, with braces around versions that overlap. | This ignores whitespace. Spaces and line breaks are only tested, and so is which words a brace or a bar stands beside. |
| Every gap, overlap and broken reference is found on exactly its days, every outermost passage that's never in force is found unless it has `from` notices and none ever has effect, and nothing else is. An overlap has exactly the versions in force, and a broken reference has the right reason: unknown, not in force or empty. Problems are in order of line, and then of date. | Only tested: which versions share a pair of braces, which ones a gap names, the line of all but a broken reference, joining days into one report, and turning a problem into words. |
| A reference is checked against the rule before its last label, unless a heading has its whole number. While that rule is in force and isn't empty, a reference to its paragraph is reported on just the days when the paragraph wasn't found. `show` prints the number that was read, label included. | Reading the number and finding a paragraph's days are only tested. So it's tested, and not proved, that a paragraph in force is never warned of. |
| `check` finds the book clean just when it has none of those. `show` and `history` give a warning whenever their wording has a broken reference or a gap in braces, or is in one side of an overlap, even a whole chapter's. A faultless book gets none, unless the rule isn't in force on the day. | Warning of a gap in a rule or of a passage that's never in force, and just which warnings are given, are only tested. |
| A history's entries cover the calendar in order, and each has the text that `show` prints on every one of its days. Neighbors differ. A notice that an entry lists does start or stop having effect on its first day, and the reason that's found for it is true. | Printing the entries, putting the reason into words, and which of that day's notices are listed, are only tested. |

Also only tested: the refusal of bad input with its line, the command line, and the exit codes.

The proofs are about runs that finish, and don't rule out a crash or a hang. Some indexes and sums
are checked at run time, as is that a period ends after it starts. If such a check fails, the
program stops.

All three commands are compared with a day-by-day model on generated rulebooks: `check` and every
warning word for word, `show` but for its whitespace, and `history` against `show` and the model's
notices. A notice's days, reasons and refusals are compared with the model for every sequence of
later lines within six days. A paragraph's days are also compared with the lines that `show` prints.
test/large.sh runs the commands on 50,000 rules (7 MB), with and without paragraphs, and on a notice
that's suspended 100,000 times. Measured by hand, each takes at most about 0.5 s and 200 MB there.

Thousands of versions of one rule are slow, since the time grows with the square of their number.
With 8,000, `check` takes about 2 s, and that rule's `history` about 10 s. Time and memory also grow
with a notice's suspensions multiplied by the passages that depend on it.
