#!/bin/sh
# Runs the built program with its Go code.
set -eu
. "$(dirname "$0")/helpers.sh"

# Saves the blocks of the full report that's in out, as block1, block2 and so on.
save_blocks() {
  rm -f block*
  awk '/^# Disagreement/ { file = "block" ++n } /^$/ { close(file); file = "" } file { print > file }' out
  expect_text out "They disagreed about $(ls block* | wc -l)."
}

# expect_replays BLOCK SETTINGS... replays a saved block, which has to give the same disagreement.
# Its first line has the call and the time, and its second has each breaker's answer and state.
expect_replays() {
  expect_exit 1 replay "$@"
  grep -A1 -F -- "$(head -1 "$1" | cut -d: -f2)" out > found || true
  expect_text found "$(sed -n 2p "$1")"
}

# Each printed disagreement can be saved and replayed.
expect_exit 1 run --seed 2
save_blocks
for block in block*; do expect_replays "$block"; done

# So can each one that's printed alone, and it's the one that has its number in the full report.
for block in block*; do
  expect_exit 1 run --seed 2 --disagreement "${block#block}"
  mv out alone
  [ "$(head -2 alone)" = "$(head -2 "$block")" ] || fail "$block alone: $(cat alone)"
  expect_replays alone
done

# So can each one that's moved, from a log with real times. Some of these don't hold at 0 ms.
off_zero=0
for seed in 7 10; do
  "$PROGRAM" trace --seed "$seed" | awk '{ printf "%.0f %s %s\n", $1 + 1799251200000, $2, $3 }' > log
  expect_exit 1 replay log --buckets 3 --from-zero
  save_blocks
  for block in block*; do
    grep -q '^0 start' "$block" || off_zero=$((off_zero + 1))
    expect_replays "$block" --buckets 3
  done
done
[ "$off_zero" -gt 0 ] || fail "no block had to move by whole buckets"

# A long trace with many disagreements, and a very long one with none.
expect_exit 1 run --calls 1000
expect_text out "They disagreed about $(grep -c '^# Disagreement' out)."
"$PROGRAM" trace --calls 100000 > long
expect_exit 0 replay long --min-results 1000
expect_text out 'Of 100,000 calls, old admitted 100,000 and new admitted 100,000.'

# The first disagreement doesn't wait for the other 20,000 or so, which take minutes to reduce.
within 60 expect_line '^# Disagreement 1:' run --calls 100000

# Nor does one that's asked for wait for those before it.
within 60 expect_line '^# Disagreement 24158:' run --calls 100000 --disagreement 24158
expect_exit 2 run --calls 100000 --disagreement 24159
expect_text err 'no disagreement 24159: the run has 24,158'

# An overview reduces none of them, and its `Only` lines add up to the summary's number.
within 20 expect_exit 1 run --calls 100000 --overview
expect_text out 'They disagreed about 24,158.'
counted=$(tr -d , < out | awk '/^Only/ { n += $4 + $6 + $8 } END { print n }')
[ "$counted" = 24158 ] || fail "the overview counts $counted disagreements"

expect_exit 2 replay missing
expect_text err 'no such file or folder'
