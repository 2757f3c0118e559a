# Rulebook on Any Date

When an order is disputed, you need to know what the exchange's rules said on the day that it was
placed. That's hard to see by eye, since notices change the wording, and are themselves postponed,
extended or withdrawn. `rulebook` works it out for you, and prints the rule as it stood that day.

It reads two text files. The *rulebook* has every wording that a rule has had, each marked with the
notices that began or ended it. The *list of notices* gives those notices their dates.

## What did the rule say that day?

Build the program, from the top of this project:

    stet release -o out/rulebook

Say that a member disputes how an order was filled on 2022-08-15, which is a matter for rule 4.2. In
examples/rulebook.txt, that rule has one wording for while notice T22-01 has effect, and another for
all other days:

    ## 4.2: Priority
    Orders at the same price are filled {until T22-01: in the order of their arrival
    | from T22-01: in proportion to their size}.

    {from T22-01:
    An order that first set the best price is filled before all others.
    }

These two lines of examples/notices.txt say when T22-01 has effect:

    T22-01 trial 2022-01-10 until 2022-07-11: Pro-rata matching
    N22-09 extends T22-01 until 2022-10-03

Give `show` the two files, the day and the rule:

    out/rulebook show examples/rulebook.txt examples/notices.txt 2022-08-15 --rule 4.2

It prints the trial's wording. The trial was to expire in July, but N22-09 extended it to October:

    4.2 Priority
    Orders at the same price are filled in proportion to their size.

    An order that first set the best price is filled before all others.

**`until` always excludes its day,** in both files and in all output. So the trial's last day is
2022-10-02, and the earlier wording is back on 2022-10-03. Without `--rule`, `show` prints the whole
rulebook for the day.

To see each wording that the rule has had, with its dates and the notices behind it, run `history`:

    out/rulebook history examples/rulebook.txt examples/notices.txt 4.2

An answer can be in doubt, as when two wordings are in force at once, or a rule cites one that isn't
in force. Both commands then warn you. To list all such [problems](#problems), run `check`. The
example has three on purpose:

    out/rulebook check examples/rulebook.txt examples/notices.txt

## The list of notices

Each line starts with a notice's name, and says what that notice does:

    # A comment
    N21-04 effective 2021-03-01: Larger orders
    N21-06 postpones N21-04 to 2021-06-01
    T22-01 trial 2022-01-10 until 2022-07-11: Pro-rata matching
    N22-09 extends T22-01 until 2022-10-03

A notice *has effect* from its day onward, or for a trial, up to its expiry. The title after the
colon is optional. A postponement or an extension comes below the line that it changes, and can
only move a day later. To move both of a trial's days, write `postpones T to DATE until DATE`.

Four more lines act on a notice from their day onward, that day included:

    N22-11 suspends N21-04 on 2022-04-01: Stayed on appeal
    N22-12 resumes N21-04 on 2022-05-02
    N22-15 adopts T22-01 on 2022-10-03: Made permanent
    N23-07 withdraws N21-04 on 2023-09-01

| The line | From its day | It's refused |
|-|-|-|
| `suspends` | The notice has no effect, so the wording that it ended returns. On its starting day, this puts it off until further notice. | If the notice has no effect that day. |
| `resumes` | It has effect again. A trial keeps its expiry. Extending a suspended trial moves the expiry, and doesn't resume it. | If it isn't suspended, or is a trial that has expired by that day. |
| `withdraws` | It has no effect, for good. On or before its starting day, this means that it never has any. | If it's a trial that has expired by that day. |
| `adopts` | The trial has effect with no expiry, whether it was running, suspended or expired. Days that it had lost stay lost. For later lines it's no longer a trial. | If it isn't a trial, or on or before its starting day. |

Each comes below the line that dates its notice, and has a later day than the last of the four for
that notice. A notice can't be postponed after any of them, and no line can act on one that's
withdrawn. What a notice's own lines did to others stands, even if it's suspended or withdrawn.

When one of the four starts or stops a notice's effect, a history says so. An adoption with no
break makes no entry, but the trial's "takes effect" line always tells of it:

    - N21-04 is suspended by N22-11: Larger orders
    - T22-01 takes effect as a trial, adopted on 2022-10-03 by N22-15: Pro-rata matching

## The rulebook

The rulebook is plain text, with a heading for each rule. A *passage* is a rule, or some words in
braces. A *mark* dates it, such as `from N21-04` or `from A until B`:

    # 4: Orders

    ## 4.1 from N21-04: Order size
    At most {until T22-01: 500 | from T22-01: 1,000} lots, but see Rule {ref 7.2}.

| Write | For |
|-|-|
| `## 4.1: Title` | A rule, which runs up to the next heading with as many `#`s or fewer. It starts a line. |
| `## 4.1 from A until B: Title` | A dated rule. Use the number again for another version. |
| `{from A until B: text}` | Dated words or paragraphs, which may nest. Either `from` or `until` may be left out. |
| `{until A: old \| from A: new}` | Versions of the same words, of which one should be in force at a time. |
| `from A, B` or `until A, B` | A passage that either notice begins, or ends. |
| `{ref 7.2}` | A cross-reference, which prints as `7.2`. |
| `{ref 5.1(b)}` | A reference to paragraph (b) of rule 5.1, which prints as `5.1(b)`. |

A passage is in force on a day if one of its `from` notices has effect (or it names none), none of
its `until` notices does, and its *parent*, which is the passage around it, is in force. So wording
that a trial ended returns when the trial expires. To print a brace, a bar, a `#`, a colon or a
backslash that would be markup, put a backslash before it.

A version whose words hold a mark, as in `{until N: 500 from N: 900}`, is refused, since it has
probably lost a bar. To count as a mark there, it has to name only notices that the list dates, and
end with a colon. So `until 16:30` is words, and so are `from N\:` and anything outside dated
braces.

A line that has only whitespace, or control or format characters such as a direction mark, before a
`#` is refused. So is one whose opening `#`s have no space or tab after them, such as the list item
`#1: Price`. Remove the indent or add the space if it's a heading, or write `\#` if it isn't. A `#`
after other text is words.

A *paragraph* is a line of a rule's own wording that starts with its label, which is one or more
ASCII letters or digits in round brackets. It needs no heading:

    ## 5.1: Order types
    (a) Limit orders are accepted.
    (b) Stop orders are accepted.

    ## 5.2: Triggers
    An order under Rule {ref 5.1(b)} is triggered by a trade.

An inner rule's wording doesn't count for the rule around it, but a heading that's numbered `(b)`
directly inside 5.1 does.

If any heading has the whole number, as in `### 5.1(b): Stops`, the reference is to that rule,
except on days when rule 5.1 has the paragraph. Only the last label comes off, so `{ref 5.1(b)(ii)}`
needs a heading `5.1(b)`. `show --rule` and `history` take only a heading's number.

## Problems

| `check` reports | When |
|-|-|
| gap, in braces | They have two or more versions, and none is in force though their parent is. |
| gap, in a rule | No version is in force, though one was before, one is to come, and their parent is. |
| overlap | Several versions are in force. `show` prints them all, and words as `{one \| other}`. |
| broken reference | A reference is in force, and its rule isn't, or is empty, or lacks the paragraph that it cites. |
| never in force | A passage has no day at all, as when a postponement takes its start past its end. It isn't reported if it has `from` notices and none of them ever has effect. |

So `{until A: 500 | from A until B: 900}` has a gap from B onward. To say that words were added or
repealed on purpose, give those days an empty version, or put dated braces around the versions:

    Orders are {until A: small | from A until B: large | from B: } ones.
    {from A: At least {until B: 5 | from B: 10} lots.}

Braces or a rule with one version have no gaps, and a rule whose last version ends is repealed. But
a version is still *to come* if it would be in force, that day or later, were it not for the
`suspends`, `resumes` and `withdraws` lines of some or all of the notices. So a rule whose
replacement is suspended or withdrawn has a gap. The report names only versions that really are in
force at some time.

A rule is *empty* on a day when it's in force, but no title, words, reference or inner rule is in
force in any of its versions. An empty version closes a gap, but a reference to it is still broken.
Any words count, so a reference to a rule that only says "[Deleted]" isn't reported.

`show` and `history` warn on standard error of the problems with what they print. The exit code is
0 if there are none, 1 for problems or a rule that isn't in force on the day, 2 for bad input or an
unknown rule, and 3 if output was lost.

### What isn't reported

- Only versions in one pair of braces are compared, as are those of one rule. Rival wordings in
  separate braces are never an overlap, so `{until B: 500}{from N: 900}` can print `500900`.
- A bare label counts as a paragraph. With `(b) {until N: Stops.}`, a reference to (b) isn't
  reported from N onward. Put the label inside the braces.
- An amendment inside a withdrawn notice's version isn't reported, though it's never in force.
- Any line that starts with a label counts as that paragraph. So a sentence that happens to wrap
  just before `(b)` hides a repealed paragraph (b), and a roman `(i)` hides a repealed letter `(i)`.
- Inner rules belong only to the version just above them. If you retitle a chapter with a second
  heading, and write its rules only below that one, they aren't in force before it.
- A line of the list that starts with `#` is a comment, even if it's from a notice named `#12`.
- A vertical tab, a form feed or U+2028 doesn't end a line, though some editors show it so. After
  words and one of those, a heading is read as more words and a notice's line as more of a title, so
  its dates are lost. The same happens when you join two files and the first has no last line break.
- A zero-width space in a rule's number makes it another rule, so an overlap between the two is
  missed.

## What's proved, and what's only tested

What's *proved* has been shown by Stet's prover to hold for every rulebook, list and day. What's
*only tested* has been tried on many cases, so a mistake there could still have been missed.

### What's proved

The proofs start once the files have been read, and end before the answer is written out. They're
about runs that finish, so they don't rule out a crash or a hang. Some indexes and sums are checked
as the program runs, as is that a period ends after it starts, and it stops if such a check fails.

**When a notice has effect**

- A postponement takes away exactly the notice's days before its new start. An extension adds
  exactly the days up to the new expiry, or none if the trial is suspended.
- A notice can be suspended, resumed, withdrawn or adopted just when
  [The list of notices](#the-list-of-notices) allows it, and then has exactly the days given there.
  Nothing changes for it before the line's day, and a withdrawn notice never comes back.

**What was in force**

- A passage is in force on exactly the days that its notices give, as they stand at the end of the
  list. That includes its starting day, but not its ending day or any day without its parent.
- On a day when a notice has no effect, it neither begins nor ends any passage.
- `show` prints just the words that are in force in the book or the rule, each once and in order,
  with braces around words that overlap. A reference prints its whole number, label included.
- `show` prints the same text for any two days on which the same notices have effect. So unless
  another notice intervenes, the earlier wording returns after a trial, and a postponed notice
  changes nothing early.
- Changing the list leaves the whole book's text alone on any day when the same notices still have
  effect, provided that the rulebook is read in the same way with both lists.

**A rule's history**

- The entries cover the whole calendar in order. Each has the text that `show` prints on every one
  of its days, and that text differs from the previous entry's.
- Each notice that an entry lists did start or stop having effect on the entry's first day, for the
  reason given.

**Problems and warnings**

- Every gap, overlap and broken reference is found, on exactly its days. That includes a gap that a
  suspension or a withdrawal leaves in a rule.
- A gap in a rule names only versions that are in force at some time, and an overlap names exactly
  those that are in force. A broken reference has its line and the right reason.
- A reference with a label is checked against the rule before its last label, and against the days
  that were found for the paragraph. If a heading has the whole number, it's checked against that
  heading instead, except on the paragraph's days.
- Every outermost passage that's never in force is found, unless it has `from` notices and none of
  them ever has effect.
- `check` finds only those four kinds of problem, in order of line and then of date. It calls a
  rulebook clean just when it has none.
- `show` and `history` give at least one warning if their wording has a broken reference or a gap in
  braces, or is in one side of an overlap, even a whole chapter's. A clean rulebook gets no warning,
  unless you ask for a rule that isn't in force on the day.

### What's only tested

- **Reading the files is only tested.** That covers the words, dates and numbers, which notice a
  line or a mark names, what's inside what, and which versions share a pair of braces. It also
  covers refusing bad input with its line, such as a lost bar or a list item that looks like a
  heading.
- **Two things about the list are only tested.** One is that a line which changes one notice leaves
  all the others alone. The other is that the rulebook is read in the same way when the list
  changes.
- **Finding the days when a lettered paragraph is in force is only tested.** The proofs take those
  days on trust. So it isn't proved that a missing paragraph is always reported, or that one in
  force never is.
- **Finding the days that a notice would have had is only tested.** A gap in a rule can depend on
  what would have happened with no `suspends`, `resumes` or `withdraws` lines. The tests compare
  those days with the ones from a list that really lacks the lines.
- **The layout of the text is only tested.** That covers spaces and line breaks, and so that words
  don't run together. It also covers which words an overlap's braces and bars stand beside.
- **Some details of a report are only tested.** They are that a gap names the nearest versions, that
  an unbroken run of days makes one report, and the line of any problem but a broken reference.
- **Which warnings you get is only tested.** In particular, it isn't proved that `show` and
  `history` warn of a gap in a rule, or that `history` warns of a passage that's never in force.
- **Which notices a history lists is only tested,** so it isn't proved that none is left out.
- **Writing out the answer is only tested.** That covers printing every problem, warning and history
  entry with the right words and dates, as well as the command line and the exit codes.

The tests compare all three commands with a separate, day-by-day model on generated rulebooks. They
compare `check` and every warning word for word, `show` apart from its whitespace, and `history`
with `show` and the model's notices. They compare a notice's days, reasons and refusals with the
model's for every sequence of later lines within six days. They also compare a paragraph's days with
the lines that `show` prints, and the gaps in a replaced rule with what it prints for shorter lists.

To run the proofs and the tests, use `stet prove` and `stet test --scripts`.

## Speed

test/large.sh runs the commands on 50,000 rules (7 MB), with and without paragraphs or suspended
replacements, and on a notice that's suspended 100,000 times. Measured by hand, each takes under a
second and about 200 MB at most.

Thousands of versions of one rule are slow, since the time grows with the square of their number.
With 8,000, `check` takes about 2 s, and that rule's `history` about 10 s. Time and memory also grow
with a notice's suspensions multiplied by the passages that depend on it.
