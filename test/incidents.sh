#!/bin/sh
# Times the built program, $PROGRAM, on logs of ordinary incidents. It starts in an empty folder.
set -eu
here=$(dirname "$0")

# Replays the file log with these options. It has to print its disagreements in that many seconds.
within() {
  seconds=$1
  shift
  code=0
  timeout "$seconds" "$PROGRAM" replay log "$@" > out 2> err || code=$?
  [ "$code" = 1 ] && grep -q '^# Disagreement' out ||
    { echo "$recipe $*: not done in $seconds s, exit code $code: $(cat err)"; exit 1; }
}

make_log() {
  recipe="$*"
  script=$1
  shift
  python3 "$here/$script" "$@" > log
}

make_log busy.py 2000 20 1
within 10 --disagreement 1
make_log outage.py 10 600 1
within 10 --disagreement 1000
within 10 --disagreement 1094
make_log outage.py 10 120 1
within 30

# Whatever the seed and the rate, so are the first disagreement, the last and one between.
check_some() {
  make_log "$@"
  total=$("$PROGRAM" replay log --overview | tail -1 | sed 's/.* //' | tr -d ,.)
  for number in 1 $(((total + 1) / 2)) "$total"; do within 10 --disagreement "$number"; done
}

for seed in 2 3 16 37; do check_some busy.py 2000 20 "$seed"; done
check_some busy.py 500 80 4

# In each of these, the breakers stay apart for the whole outage.
check_some outage.py 5 600 4
check_some outage.py 10 600 19
check_some outage.py 20 600 63
check_some outage.py 50 600 94
