# What the scripts share. Each starts in an empty folder, with the built program's path in $PROGRAM.

fail() {
  echo "$*"
  exit 1
}

# expect_exit CODE ARGS... runs the program, and saves what it prints in the files out and err.
expect_exit() {
  expected=$1
  shift
  code=0
  $time_limit "$PROGRAM" "$@" > out 2> err || code=$?
  [ "$code" = "$expected" ] || fail "$time_limit $*: exit code $code, not $expected: $(cat err)"
}

# expect_line PATTERN ARGS... runs the program only until it has printed a line that matches.
expect_line() {
  pattern=$1
  shift
  $time_limit "$PROGRAM" "$@" 2> err | grep -q -- "$pattern" ||
    fail "$time_limit $*: no line matches '$pattern': $(cat err)"
}

# within SECONDS CHECK... makes a check that runs the program in one of those two ways, and gives
# that run a time limit. Running out of time shows as exit code 124.
time_limit=
within() {
  time_limit="timeout $1"
  shift
  "$@"
  time_limit=
}

# expect_text FILE TEXT
expect_text() {
  grep -qF -- "$2" "$1" || fail "expected '$2' in $1, but got: $(tail "$1")"
}
