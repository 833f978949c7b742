#!/bin/sh
# Times the built program on logs of ordinary incidents.
set -eu
here=$(dirname "$0")
. "$here/helpers.sh"

# make_log SCRIPT ARGS... writes the file $log. It's named for them, so that a failure shows them.
make_log() {
  log=$(echo "$*" | tr ' ' _).log
  script=$1
  shift
  python3 "$here/$script" "$@" > "$log"
}

# expect_blocks OPTIONS... replays the latest log, which has to print a disagreement.
expect_blocks() {
  expect_exit 1 replay "$log" "$@"
  grep -q '^# Disagreement' out || fail "$log $*: no disagreement was printed"
}

make_log busy.py 2000 20 1
within 10 expect_blocks --disagreement 1
make_log outage.py 10 600 1
within 10 expect_blocks --disagreement 1000
within 10 expect_blocks --disagreement 1094
make_log outage.py 10 120 1
within 30 expect_blocks

# Whatever the seed and the rate, so are the first disagreement, the last and one between.
check_some() {
  make_log "$@"
  total=$("$PROGRAM" replay "$log" --overview | tail -1 | sed 's/.* //' | tr -d ,.)
  for number in 1 $(((total + 1) / 2)) "$total"; do
    within 10 expect_blocks --disagreement "$number"
  done
}

for seed in 2 3 16 37; do check_some busy.py 2000 20 "$seed"; done
check_some busy.py 500 80 4

# In each of these, the breakers stay apart for the whole outage.
check_some outage.py 5 600 4
check_some outage.py 10 600 19
check_some outage.py 20 600 63
check_some outage.py 50 600 94
