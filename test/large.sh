#!/bin/sh
# Runs each command on rulebooks that are far larger, deeper and more amended than a real one.
set -eu

count_is() {
  [ "$(grep -c -- "$2" out)" = "$1" ] || { echo "expected $1 lines with '$2'"; exit 1; }
}

finds_problems() {
  code=0
  "$PROGRAM" "$@" > out 2> err || code=$?
  [ "$code" = 1 ] || { echo "$*: expected exit code 1, but got $code"; exit 1; }
}

# Notice Ni takes effect in the year 1000 + i.
awk 'BEGIN { for (i = 0; i <= 5000; i++) printf "N%d effective %d-01-01\n", i, 1000 + i }' > yearly.list

# 50,000 rules. Each cites the next, so the last one's reference is broken.
awk 'BEGIN {
  for (i = 0; i < 50000; i++) {
    if (i % 100 == 0) printf "# C%d: Chapter\n\n", i / 100
    printf "## %d: Order size\nAt most {until N%d: few | from N%d: many} lots.\n", i, i % 5000, i % 5000
    printf "A member that exceeds this limit must report it under Rule {ref %d}.\n\n", i + 1
  }
}' > wide.book
finds_problems check wide.book yearly.list
count_is 1 'rule 49999 cites rule 50000'
count_is 1 ''
finds_problems show wide.book yearly.list 3499-12-31
count_is 25000 'At most many lots'
"$PROGRAM" history wide.book yearly.list C7 > out
count_is 101 '^In force'

# One rule with 2,500 versions, and a gap after each but the last.
awk 'BEGIN { for (i = 0; i < 5000; i += 2) printf "# 1 from N%d until N%d: v%d\n", i, i + 1, i }' > amended.book
finds_problems check amended.book yearly.list
count_is 2499 ': gap: '
finds_problems history amended.book yearly.list 1
count_is 2500 '^In force'

# Passages nested 100,000 deep.
awk 'BEGIN {
  print "# 1:"
  for (i = 0; i < 100000; i++) printf "{from N1: "
  printf "core"
  for (i = 0; i < 100000; i++) printf "}"
}' > deep.book
"$PROGRAM" check deep.book yearly.list
"$PROGRAM" history deep.book yearly.list 1 > out
count_is 1 core

# 50,000 rules with no titles, whose words run out. Later, every other one cites the one before.
awk 'BEGIN {
  for (i = 0; i < 50000; i++) {
    printf "# %d:\n{until N1: few | from N1 until N%d: many}\n", i, 2 + i % 4000
    if (i % 2 == 1) printf "{from N4500: {ref %d}}\n", i - 1
  }
}' > hollow.book
finds_problems check hollow.book yearly.list
count_is 50000 ': gap: .* onward, after '
count_is 25000 'which is empty from 5500-01-01 onward'
count_is 75000 ''

# One notice that's suspended and resumed 100,000 times, and then withdrawn.
awk 'BEGIN {
  print "N effective 1000-01-01"
  for (i = 0; i < 100000; i++) {
    month = sprintf("%d-%02d", 1000 + int(i / 12), 1 + i % 12)
    printf "S suspends N on %s-10\nR resumes N on %s-20\n", month, month
  }
  print "W withdraws N on 9999-01-01"
}' > on_and_off.list
printf '# 1: {until N: few | from N: many} {ref 2}\n# 2 from N: Blocks\n' > on_and_off.book
finds_problems check on_and_off.book on_and_off.list
count_is 100000 '(10 days)'
count_is 100002 ''
finds_problems show on_and_off.book on_and_off.list 9333-04-19
count_is 1 '^1 few 2$'
finds_problems history on_and_off.book on_and_off.list 1
count_is 100000 '^- N is suspended by S$'
count_is 100000 '^- N is resumed by R$'
count_is 1 '^- N is withdrawn by W$'

# 50,000 rules with lettered paragraphs. Each cites a lasting one, and every tenth a repealed one.
awk 'BEGIN {
  for (i = 0; i < 50000; i++) {
    if (i % 100 == 0) printf "# C%d: Chapter\n\n", i / 100
    printf "## %d: Order types\n(a) Limit orders are accepted under Rule {ref %d(c)}.\n", i, (i + 1) % 50000
    printf "{until N%d: (b) Stop orders are accepted.}\n(c) Others are refused.\n", i % 5000
    if (i % 10 == 0) printf "(d) But see Rule {ref %d(b)}.\n", i
  }
}' > lettered.book
finds_problems check lettered.book yearly.list
count_is 5000 '(b), which is not in force from .* onward'
count_is 5000 ''
finds_problems show lettered.book yearly.list 3499-12-31
count_is 50000 'under Rule [0-9]*(c)\.$'
finds_problems history lettered.book yearly.list C7
count_is 101 '^In force'

# One rule with 50,000 paragraphs, each of which cites the next.
awk 'BEGIN {
  print "# 1:"
  for (i = 0; i < 50000; i++) printf "{from N1: (%d) See Rule {ref 1(%d)}.}\n", i, i + 1
}' > long.book
finds_problems check long.book yearly.list
count_is 1 'cites rule 1(50000), which is not in the rulebook, from 1001-01-01 onward'
count_is 1 ''

# 50,000 rules whose replacements are all stayed. Each has a paragraph in place of an old heading.
awk 'BEGIN {
  for (i = 0; i < 50000; i++) {
    printf "# %d until N%d: Old\n{from N0:\n(b) See Rule {ref %d(b)}.}\n", i, 1 + i % 5000, i
    printf "## %d(b) until N0: Stops\n# %d from B: New\n", i, i
  }
}' > replaced.book
{ cat yearly.list; printf 'B effective 7000-01-01\nS suspends B on 7000-01-01\n'; } > replaced.list
finds_problems check replaced.book replaced.list
count_is 50000 ': gap: .* onward, after "until N'
count_is 50000 ''
finds_problems show replaced.book replaced.list 3499-12-31
count_is 25010 '^(b) See Rule'
finds_problems history replaced.book replaced.list 7
count_is 1 '^Not in force from 1008-01-01 onward'

# A version with 200,000 phrases that are nearly marks, and then one that is.
awk 'BEGIN {
  print "{from N1:"
  for (i = 0; i < 200000; i++) print "from N1, N2 until N3"
  print ": x}"
}' > barless.book
code=0
"$PROGRAM" check barless.book yearly.list 2> out || code=$?
[ "$code" = 2 ] || { echo "barless.book: expected exit code 2, but got $code"; exit 1; }
count_is 1 '^rulebook: barless.book:200001:1: put a |'
