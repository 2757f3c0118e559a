# Notes

## Rules that must always hold

1. A passage is in force from its starting day up to, but excluding, its ending day, and never on a
   day when its parent isn't.
2. On a day when a notice has no effect, it neither begins nor ends any passage. So when a trial
   expires, the earlier wording returns, and none of the trial's remains.
3. No wording changes early. A postponed notice changes nothing before its new day, and suspending,
   resuming, withdrawing or adopting one changes nothing before the day that the line names.
4. I'm told of every overlap, gap and broken reference, with its exact dates, and of no false one.
   - Braces with several versions have a gap on every day when none is in force but their parent is.
   - So does a rule with several versions, if it had one before and a suspension or withdrawal
     leaves it with none. That holds even after the day of a repeal that was itself suspended or
     withdrawn.
   - A reference is broken on just the days when it points at a missing or empty rule, or at a
     missing paragraph. An inner rule's wording never hides a repealed paragraph, and I'm never
     warned of a paragraph that's in force, even if a heading has its number.
5. A rule's history never disagrees with its text on any one day. Every notice that it lists did
   start or stop having effect that day, for the reason given.
6. A file that can't be understood is refused, with its line, and no date is ever guessed. A
   rulebook line that starts with `#`, indented or not, is a heading or is refused. A mark that's
   written inside dated braces is never printed as words, unless I escape its colon.
7. A reference prints its number exactly as it's written, label included.

## Other rules

### Both files

- Files are UTF-8. A byte-order mark is ignored anywhere, so it's no indent. A line ends with LF,
  CR LF or CR.
- Names of notices and numbers of rules are compared exactly, and can't hold whitespace or any of
  `: , | { } \`.

### The list of notices

- A notice has one `effective` or `trial` line at most. It may also act on any notices, itself
  included, even once it's withdrawn.
- A mark can only name a notice that has such a line, and may name one that's withdrawn. A notice
  that no mark names is allowed.
- A postponed trial keeps its expiry, unless the postponement gives a new one. One that would leave
  the trial with no days is refused.
- A line is judged by the lines above it. An extension lower down doesn't excuse suspending,
  resuming or withdrawing a trial on a day past the expiry that it had then.
- A suspended notice can be withdrawn. Adopting a suspended trial ends the suspension, so there's
  nothing left to resume.
- Publication days play no part. Answers follow the list as it stands now.

### The rulebook

- A rule's parent comes from its `#`s, and never from its number. A rule can't be inside one with
  its own number, and braces have to close before the next heading.
- An indented `#` is refused ahead of any other mistake in the markup. A reference that's wrapped
  over lines can't start one with `#`, even if its rule's number does.
- A mark among a version's words may be spaced by any whitespace, and may come straight after
  anything but a letter. So `500from N:` is refused, and `therefrom N:` is words. `\:` prints a
  colon outside braces too.
- A paragraph goes by its rule's lines as they're printed that day. Its label may be indented, begin
  the title or be put together from dated words. Spaces beside braces inside a label are ignored. In
  an overlap, each version is read as if it were the only one.

### Printing

- Lines are printed as they're written, and one blank line comes before each heading. Whitespace
  just inside a version is dropped, blank lines included. But words or braces that start a line
  after its colon start one when they're printed, with their indent.
- Absent words leave no doubled space, no blank line, and no space before punctuation or just inside
  brackets or curly quotation marks. A straight quotation mark keeps its space. So does punctuation
  that runs on into a letter or a digit, as in `.5` or `’90s`, unless a closing curly quotation
  mark, `…` or `[` comes first, as in `.[1]`. A line break is kept after an opening bracket or
  quotation mark and absent words.
- `show --rule` and `history` include the rules inside the one that's named.

### Problems

- When one of several versions stops and later returns, as it does around a trial or a suspension,
  the days between are a gap unless another version fills them. The report has it on both sides.
- If a rule's versions are in different chapters, their parent is the innermost passage that holds
  them all. So a break in one of those chapters can be a gap in the rule.
- A gap names the version that was last in force before it and the next one after it, and has the
  line of the later one, or of the only one. If no version in some braces is ever in force, their
  gap names none and has the first one's line. Each is still reported as never in force, unless
  excused.
- Neither wording wins an overlap. It's reported again whenever a version joins or leaves it.
- Unicode's whitespace and zero-width spaces and joiners aren't words, so they leave a rule empty.
  Other control and format characters are words. An inner rule that's in force keeps the rule around
  it from being empty, even if it's empty itself.
- A missing paragraph is "not in the rulebook" if its rule has it on no day, and otherwise "not in
  force". Days when the rule itself is missing or empty get reports of their own, with that reason.
- Only the outermost passage that's never in force is reported, and `show` doesn't warn of it. If
  that one is excused because its `from` notices never have effect, so is all that's inside it. That
  includes a notice that's suspended on its starting day and never resumed.
- `show --rule` and `history` warn of a problem if a passage that it names is in that rule: any
  version in an overlap, or either side of a gap. A gap in braces is in the rule that has the
  braces.
- They also warn of an overlap in a rule around it, if the named rule is in force inside one of its
  sides, and `history` warns if a rule around it is reported as never in force. They don't warn of
  such a rule's gaps or references.

### Histories

- A history has a new entry only where the printed text changes.
- An entry lists the notices that start or stop having effect on its first day, if a passage that
  starts or stops then names them. That's a passage in the rule, or one around it that changes with
  it. It may list a notice that made no difference: `from A, B until C` lists B, if B and C share a
  day.
- A notice that's suspended on its starting day has no "takes effect" line. Its first line says that
  it's resumed or adopted, and tells of no postponements.
