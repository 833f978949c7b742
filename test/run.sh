#!/bin/sh
# Runs the built program, $PROGRAM, with its Go code. It starts in an empty folder.
set -eu

# Runs the program, saves what it prints in the files out and err, and checks its exit code.
expect_exit() {
  expected=$1
  shift
  code=0
  "$PROGRAM" "$@" > out 2> err || code=$?
  [ "$code" = "$expected" ] || { echo "$*: exit code $code, not $expected: $(cat err)"; exit 1; }
}

expect_text() {
  grep -qF -- "$2" "$1" || { echo "expected '$2' in $1, but got: $(tail "$1")"; exit 1; }
}

# Each printed disagreement can be saved and replayed, and ends in that same disagreement.
expect_exit 1 run --seed 2
mv out report
awk '/^# Disagreement/ { file = "case" ++n } /^$/ { close(file); file = "" } file { print > file }' report
expect_text report "They disagreed about $(ls case* | wc -l)."
for case in case*; do
  expect_exit 1 replay "$case"
  expect_text out "$(head -1 "$case" | cut -d: -f2)"
done

# So can each one that's printed alone, and it's the one that has its number in the full report.
for case in case*; do
  expect_exit 1 run --seed 2 --disagreement "${case#case}"
  mv out alone
  [ "$(head -2 alone)" = "$(head -2 "$case")" ] || { echo "$case alone: $(cat alone)"; exit 1; }
  expect_exit 1 replay alone
  expect_text out "$(head -1 alone | cut -d: -f2)"
done

# So can each one that's moved, from a log with real times. Some of these don't hold at 0 ms.
off_zero=0
for seed in 7 10; do
  "$PROGRAM" trace --seed "$seed" | awk '{ printf "%.0f %s %s\n", $1 + 1799251200000, $2, $3 }' > log
  expect_exit 1 replay log --buckets 3 --from-zero
  mv out report
  awk '/^# Disagreement/ { file = "moved" ++n } /^$/ { close(file); file = "" } file { print > file }' report
  expect_text report "They disagreed about $(ls moved* | wc -l)."
  for case in moved*; do
    grep -q '^0 start' "$case" || off_zero=$((off_zero + 1))
    expect_exit 1 replay "$case" --buckets 3
    grep -A1 -F -- "$(head -1 "$case" | cut -d: -f2)" out > found || true
    expect_text found "$(sed -n 2p "$case")"
  done
  rm moved*
done
[ "$off_zero" -gt 0 ] || { echo "no block had to move by whole buckets"; exit 1; }

# A long trace with many disagreements, and a very long one with none.
expect_exit 1 run --calls 1000
expect_text out "They disagreed about $(grep -c '^# Disagreement' out)."
"$PROGRAM" trace --calls 100000 > long
expect_exit 0 replay long --min-results 1000
expect_text out 'Of 100,000 calls, old admitted 100,000 and new admitted 100,000.'

# The first disagreement doesn't wait for the other 20,000 or so, which take minutes to reduce.
timeout 60 "$PROGRAM" run --calls 100000 2> err | grep -q '^# Disagreement 1:' ||
  { echo "no disagreement was printed within a minute: $(cat err)"; exit 1; }

# Nor does one that's asked for wait for those before it.
timeout 60 "$PROGRAM" run --calls 100000 --disagreement 24158 2> err | grep -q '^# Disagreement 24158:' ||
  { echo "the last disagreement wasn't printed within a minute: $(cat err)"; exit 1; }
expect_exit 2 run --calls 100000 --disagreement 24159
expect_text err 'no disagreement 24159: the run has 24,158'

# An overview reduces none of them, and its `Only` lines add up to the summary's number.
timeout 20 "$PROGRAM" run --calls 100000 --overview > out 2> err || [ $? = 1 ] ||
  { echo "no overview was printed within 20 seconds: $(cat err)"; exit 1; }
expect_text out 'They disagreed about 24,158.'
counted=$(tr -d , < out | awk '/^Only/ { n += $4 + $6 + $8 } END { print n }')
[ "$counted" = 24158 ] || { echo "the overview counts $counted disagreements"; exit 1; }

expect_exit 2 replay missing
expect_text err 'no such file or folder'
