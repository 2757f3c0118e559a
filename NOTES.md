# Notes

## Open questions

- **Should a stay be a gap after the day of a repeal that was itself stayed?** Here it is. Take
  `# 7 until A: Old` and `# 7 from B until R: New`, withdraw R, and suspend B after R's day. With no
  `suspends`, `resumes` or `withdraws` lines at all, rule 7 would have been repealed by then, so the
  ticket's test finds no later version. But the suspension leaves the rule with none, and rule 17
  says that you're told of every such day. So a version also counts if it would be in force with
  only some notices' lines left out.

## Rules that must always hold

1. A passage is in force from its starting day up to, but excluding, its ending day.
2. Nothing is in force on a day when its parent isn't.
3. When a trial expires, the earlier wording returns, and none of the trial's stays behind.
4. A postponed notice changes nothing before its new day.
5. I'm told of every overlap, gap and reference to nothing, with its exact dates, and of no false one.
6. A rule's history and its text on any one day never disagree.
7. A file that can't be understood is refused, with its line. No date is ever guessed.
8. A rulebook line that starts with `#`, indented or not, is a heading or is refused.
9. I'm told of every day when braces with several versions have none in force while their parent is.
10. I'm told of exactly the days when a reference points at a missing or empty rule, or at a missing
    paragraph.
11. Suspending, resuming, withdrawing or adopting a notice changes no wording before the day that the
    line names.
12. On a day when a notice has no effect, it neither begins nor ends any passage.
13. Every notice that a history lists did start or stop having effect that day, for the reason given.
14. A reference prints its number exactly as it's written, label included.
15. I'm never warned of a reference to a paragraph on a day when that paragraph is in force.
16. A mark that's written inside dated braces is never printed as words, unless I escape its colon.
17. I'm told of every day when a suspension or withdrawal leaves a rule that has several versions
    with none, if it had one before and their parent is in force.
18. An inner rule's wording never hides a repealed paragraph, and a heading never hides one that's in
    force.

## Other rules

- Files are UTF-8. A byte-order mark is ignored anywhere, and a line ends with LF, CR LF or CR.
- An indent before a `#` in the rulebook may be any mix of Unicode's whitespace, control and format
  characters. It's refused ahead of any other mistake in the markup. A byte-order mark is no indent,
  since it's ignored.
- A mark among a version's words may be spaced by any whitespace, and may come straight after
  anything but a letter. So `500from N:` is refused, and `therefrom N:` is words. `\:` prints a colon
  outside braces too.
- A reference that's wrapped over lines can't start one with `#`, even if its rule's number does.
- Names of notices and numbers of rules are compared exactly, and can't hold whitespace or any of
  `: , | { } \`. A rule's parent comes from its `#`s, and never from its number.
- A paragraph is in force while a line of its rule's own wording, as it's printed that day, starts
  with its label. The label may be indented, begin the title or be put together from dated words.
  Spaces beside braces inside a label are ignored. In an overlap, each version is read as if it were
  the only one. The number of a rule that's directly inside counts as such a line.
- A missing paragraph is "not in the rulebook" if its rule has it on no day, and otherwise "not in
  force". Days when the rule itself is missing or empty are reported separately, as for the rule.
- A notice has one `effective` or `trial` line at most, and may also act on any notices, itself
  included. A mark can only name a notice that has such a line, and may name one that's withdrawn.
  A notice that no mark names is allowed. A withdrawn notice may act on another in a later line.
- A postponed trial keeps its expiry, unless the postponement gives a new one. One that would leave
  the trial with no days is refused.
- A line is judged by the lines above it. An extension lower down doesn't excuse suspending,
  resuming or withdrawing a trial on a day past the expiry that it had then.
- A suspended notice can be withdrawn. Adopting a suspended trial ends the suspension, so there's
  nothing left to resume.
- Publication days play no part. Answers follow the list as it stands now.
- Braces have to close before the next heading, and a rule can't be inside one with its own number.
- Lines are printed as they're written, and one blank line comes before each heading. Whitespace
  just inside a version is dropped, blank lines included. But words or braces that start a line
  after its colon start one when they're printed, with their indent.
- Absent words leave no doubled space, no blank line, and no space before punctuation or just inside
  brackets or curly quotation marks. A straight quotation mark keeps its space. So does a mark that
  runs on into a letter or a digit, as in `.5` or `’90s`, unless a closing curly quotation mark, `…`
  or `[` comes first, as in `.[1]`. A line break after an opening mark and absent words stays.
- A passage with only one version has no gaps, even while a trial suspends it. To leave a break on
  purpose, write an empty version for it.
- Suspending one of several versions is a gap, and if it returns, the report has it on both sides.
  That includes a rule whose chapter is suspended, if another version of the rule is in another
  chapter.
- A gap names the version that was last in force before it and the next one after it, and has the
  line of the later one, or of the only one. If no version in some braces is ever in force, their gap
  names none and has the first one's line. Each is also reported as never in force, unless it has
  `from` notices and none of them ever has effect.
- If a rule's versions are in different chapters, their parent is the innermost passage that holds
  them all.
- Unicode's whitespace and zero-width spaces and joiners aren't words, so they leave a rule empty.
  Other control and format characters are words. An inner rule that's in force keeps the rule around
  it from being empty, even if it's empty itself.
- Neither wording wins an overlap. It's reported again whenever a version joins or leaves it.
- Only the outermost passage that's never in force is reported, and `show` doesn't warn of it. If
  that one is excused because its `from` notices never have effect, so is all that's inside it. That
  includes a notice that's suspended on its starting day and never resumed.
- `show --rule` and `history` include the rules inside the one that's named. A history has a new
  entry only where the printed text changes.
- Both commands warn of a problem if a passage that it names is in that rule: any version in an
  overlap, or either side of a gap. A gap in braces is in the rule that has the braces.
- They also warn of an overlap in a rule around it, if the named rule is in force inside one of its
  sides, and `history` warns if a rule around it is reported as never in force. They don't warn of
  such a rule's gaps or references.
- An entry lists the notices that start or stop having effect on its first day, if a passage that
  starts or stops then names them. That's a passage in the rule, or one around it that changes with
  it. It may list a notice that made no difference: `from A, B until C` lists B, if B and C share a
  day.
- A notice that's suspended on its starting day has no "takes effect" line. Its first line says that
  it's resumed or adopted, and tells of no postponements.
