// The full report, and one disagreement alone. The overview's tests are in overview.tests.
import server/scenarios { run_command }
import ./main { check_command, check_replay, hasty, trouble, two_splits, with_tool }

test "slow successes part the timelines, and lead to a disagreement" with scenarios {
  printed = """
    State timelines
      ms  old        new        after
       0  closed     closed
     410  open       open       call 6 failed
    1410  half-open  half-open  a cool-down ended
    1510  closed     half-open  call 2 succeeded, late
    1610  closed     open       call 7 failed

    # Disagreement 1: call 8 at 1700 ms
    # Old admitted it while closed, and new refused it while open.
    # reduced trace  #  old                     new
    0 start 1        #  admitted                admitted
    10 start 2       #  admitted                admitted
    100 start 3      #  admitted                admitted
    110 fail 3       #  reply                   reply
    200 start 4      #  admitted                admitted
    210 fail 4       #  reply                   reply
    300 start 5      #  admitted                admitted
    310 fail 5       #  reply                   reply
    400 start 6      #  admitted                admitted
    410 fail 6       #  reply, now open         reply, now open
    # 1410           #  now half-open           now half-open
    1500 ok 1        #  late reply              late reply
    1510 ok 2        #  late reply, now closed  late reply
    1600 start 7     #  admitted                admitted
    1610 fail 7      #  reply                   reply, now open
    1700 start 8     #  admitted                refused

    Of 8 calls, old admitted 8 and new admitted 7. They disagreed about 1.

    """
  check_command("replay slow", printed)
}

test "breakers that agree exit with 0" with scenarios {
  with_tool(() => {
    patient = run_command("replay slow --min-results 9")
    expect patient.exit_code == 0 and patient.stdout.ends_with("They disagreed about 0.\n")
    empty = run_command("replay -", input: "")
    expect empty.exit_code == 0 and empty.stdout.contains("Of 0 calls")
  })
}

test "one disagreement is printed on request, and nothing else" with scenarios {
  printed = """
    # Disagreement 2: call 4 at 1500 ms
    # Old refused it while open, and new admitted it while half-open.
    # reduced trace  #  old                   new
    0 start 1        #  admitted              admitted
    100 start 2      #  admitted              admitted
    200 fail 2       #  reply, now open       reply, now open
    # 1200           #  now half-open         now half-open
    1300 fail 1      #  late reply, now open  late reply
    1500 start 4     #  refused               admitted

    """
  check_replay("--disagreement 2 {hasty}", two_splits, printed)
}

test "a disagreement has the same number alone as in the full report" with scenarios {
  number = each(1..=3)
  with_tool(() => {
    full = run_command("replay - {hasty}", input: two_splits)
    alone = run_command("replay - {hasty} --disagreement {number}", input: two_splits)
    expect alone.exit_code == 1 and alone.stdout.starts_with("# Disagreement {number}: ")
    expect full.stdout.contains(alone.stdout.lines()[..2].join("\n"))
  })
}

test "a disagreement that the run doesn't have is refused" with scenarios {
  with_tool(() => {
    expect run_command("replay - --disagreement 4 {hasty}", input: two_splits)
      == trouble("no disagreement 4: the run has 3")
    expect run_command("run --calls 0 --disagreement 1000")
      == trouble("no disagreement 1000: the run has 0")
    for number in [0, -1] {
      expect run_command("run --disagreement {number}")
        == trouble("--disagreement must be at least 1 (see --help)")
    }
  })
}
