# Notes

## Open questions

SPEC.md is a brief, so the file formats and the commands are this program's own. These choices
change answers, and the owner may want them otherwise.

- **Does postponing a trial move its expiry too?** Here it doesn't, unless the postponement gives a
  new expiry. One that would leave the trial with no days is refused.
- **Does it matter when a notice was published?** Here it doesn't. Answers follow the list as it
  stands now, and not what a member could have known on the day.
- **Is it a gap when the last version ends and nothing follows?** Here it's a repeal. A gap has a
  version in force on some day before it and on some day after it.
- **Which wording wins in an overlap?** Neither. Both are printed, with a warning.

## Rules that must always hold

1. A passage is in force from its starting day up to, but excluding, its ending day.
2. Nothing is in force on a day when its parent isn't.
3. When a trial expires, the earlier wording returns, and none of the trial's stays behind.
4. A postponed notice changes nothing before its new day.
5. I'm told of every overlap, gap and reference to nothing, with its exact dates, and of no false one.
6. A rule's history and its text on any one day never disagree.
7. A file that can't be understood is refused, with its line. No date is ever guessed.
