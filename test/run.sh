#!/bin/sh
# Runs the built program, $PROGRAM, with its Go code. It starts in an empty folder.
set -eu

# Runs the program, saves what it prints in the files out and err, and checks its exit code.
expect_exit() {
  expected=$1
  shift
  code=0
  "$PROGRAM" "$@" > out 2> err || code=$?
  [ "$code" = "$expected" ] || { echo "$*: exit code $code, not $expected: $(cat err)"; exit 1; }
}

expect_text() {
  grep -qF -- "$2" "$1" || { echo "expected '$2' in $1, but got: $(tail "$1")"; exit 1; }
}

# Each printed disagreement can be saved and replayed, and ends in that same disagreement.
expect_exit 1 run --seed 2
mv out report
awk '/^# Disagreement/ { file = "case" ++n } /^$/ { close(file); file = "" } file { print > file }' report
expect_text report "They disagreed about $(ls case* | wc -l)."
for case in case*; do
  expect_exit 1 replay "$case"
  expect_text out "$(head -1 "$case" | cut -d: -f2)"
done

# So can each one that's printed alone, and it's the one that has its number in the full report.
for case in case*; do
  expect_exit 1 run --seed 2 --disagreement "${case#case}"
  mv out alone
  [ "$(head -2 alone)" = "$(head -2 "$case")" ] || { echo "$case alone: $(cat alone)"; exit 1; }
  expect_exit 1 replay alone
  expect_text out "$(head -1 alone | cut -d: -f2)"
done

# A long trace with many disagreements, and a very long one with none.
expect_exit 1 run --calls 1000
expect_text out "They disagreed about $(grep -c '^# Disagreement' out)."
"$PROGRAM" trace --calls 100000 > long
expect_exit 0 replay long --min-results 1000
expect_text out 'Of 100,000 calls, old admitted 100,000 and new admitted 100,000.'

# The first disagreement doesn't wait for the other 20,000 or so, which take minutes to reduce.
timeout 60 "$PROGRAM" run --calls 100000 2> err | grep -q '^# Disagreement 1:' ||
  { echo "no disagreement was printed within a minute: $(cat err)"; exit 1; }

# Nor does one that's asked for wait for those before it.
timeout 60 "$PROGRAM" run --calls 100000 --disagreement 24158 2> err | grep -q '^# Disagreement 24158:' ||
  { echo "the last disagreement wasn't printed within a minute: $(cat err)"; exit 1; }
expect_exit 2 run --calls 100000 --disagreement 24159
expect_text err 'no disagreement 24159: the run has 24,158'

# An overview reduces none of them, and its `Only` lines add up to the summary's number.
timeout 20 "$PROGRAM" run --calls 100000 --overview > out 2> err || [ $? = 1 ] ||
  { echo "no overview was printed within 20 seconds: $(cat err)"; exit 1; }
expect_text out 'They disagreed about 24,158.'
counted=$(tr -d , < out | awk '/^Only/ { n += $4 + $6 + $8 } END { print n }')
[ "$counted" = 24158 ] || { echo "the overview counts $counted disagreements"; exit 1; }

expect_exit 2 replay missing
expect_text err 'no such file or folder'
