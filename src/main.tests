// These tests run the real main and the real Go code, on a simulated machine.
import server/scenarios { CommandResult, run_command, write_file }

const slow_success_file: [u8] = embed "../traces/slow-success.txt"
pub const slow_success: Text = slow_success_file.utf8_lossy()

// One failure opens a breaker, and one successful trial closes it.
pub const hasty = "--min-results 1 --trials-to-close 1"

// With the hasty settings, this has three disagreements in two splits.
pub const two_splits = """
  0 start 1
  100 start 2
  200 fail 2
  1300 fail 1
  1400 start 3
  1500 start 4
  1600 fail 4
  2700 start 5
  2800 ok 5
  2900 start 6
  3000 fail 6
  4100 start 7
  4200 start 8
  4300 ok 7
  4400 ok 8
  """

// The machine has the slow-success trace in a file named slow.
pub fn with_tool(scene: fn()) {
  scenarios.run(main, autostart: false, files: [("slow", slow_success)], scene)
}

pub fn check_command(command: Str, printed: Str, exit_code: u8 = 1) {
  with_tool(() => {
    expect run_command(command) == CommandResult { exit_code, stdout: printed }
  })
}

pub fn check_replay(options: Str, input: Str, printed: Str, exit_code: u8 = 1) {
  with_tool(() => {
    expect run_command("replay - {options}", input: input)
      == CommandResult { exit_code, stdout: printed }
  })
}

pub fn trouble(message: Str) -> CommandResult {
  CommandResult { exit_code: 2, stderr: "breaker-double: {message}\n" }
}

const slow_success_report = """
  State timelines
    ms  old        new        after
     0  closed     closed
   410  open       open       call 6 failed
  1410  half-open  half-open  a cool-down ended
  1510  closed     half-open  call 2 succeeded, late
  1610  closed     open       call 7 failed

  # Disagreement 1: call 8 at 1700 ms
  # Old admitted it while closed, and new refused it while open.
  # reduced trace  #  old                     new
  0 start 1        #  admitted                admitted
  10 start 2       #  admitted                admitted
  100 start 3      #  admitted                admitted
  110 fail 3       #  reply                   reply
  200 start 4      #  admitted                admitted
  210 fail 4       #  reply                   reply
  300 start 5      #  admitted                admitted
  310 fail 5       #  reply                   reply
  400 start 6      #  admitted                admitted
  410 fail 6       #  reply, now open         reply, now open
  # 1410           #  now half-open           now half-open
  1500 ok 1        #  late reply              late reply
  1510 ok 2        #  late reply, now closed  late reply
  1600 start 7     #  admitted                admitted
  1610 fail 7      #  reply                   reply, now open
  1700 start 8     #  admitted                refused

  Of 8 calls, old admitted 8 and new admitted 7. They disagreed about 1.

  """

test "slow successes part the timelines, and lead to a disagreement" with scenarios {
  with_tool(() => {
    expect run_command("replay slow") == CommandResult { exit_code: 1, stdout: slow_success_report }
  })
}

test "breakers that agree exit with 0" with scenarios {
  with_tool(() => {
    patient = run_command("replay slow --min-results 9")
    expect patient.exit_code == 0 and patient.stdout.ends_with("They disagreed about 0.\n")
    empty = run_command("replay -", input: "")
    expect empty.exit_code == 0 and empty.stdout.contains("Of 0 calls")
  })
}

test "a seed always makes up the same trace" with scenarios {
  printed = """
    56 start 1
    204 ok 1
    231 start 2
    255 ok 2
    261 start 3
    374 ok 3
    438 start 4
    527 ok 4

    """
  check_command("trace --seed 7 --calls 4", printed, exit_code: 0)
}

test "a file from Windows is read, and two failures in three are 66% but not 67%" with scenarios {
  gateway = "\u{feff}# From the gateway\r\n0 start 1\r\n10 start 2\r\n20 ok 2\r\n\r\n30 start 3\r\n"
    + "40 fail 3  # timed out\r\n50 start 4\r\n60 fail 4\r\n360 fail 1\r\n360 start 5\r\n"
  at_66 = """
    State timelines
     ms  old        new        after
      0  closed     closed
     60  open       open       call 4 failed
    360  half-open  half-open  a cool-down ended
    360  open       half-open  call 1 failed, late

    # Disagreement 1: call 5 at 360 ms
    # Old refused it while open, and new admitted it while half-open.
    # reduced trace  #  old                   new
    0 start 1        #  admitted              admitted
    10 start 2       #  admitted              admitted
    20 ok 2          #  reply                 reply
    30 start 3       #  admitted              admitted
    40 fail 3        #  reply                 reply
    50 start 4       #  admitted              admitted
    60 fail 4        #  reply, now open       reply, now open
    # 360            #  now half-open         now half-open
    360 fail 1       #  late reply, now open  late reply
    360 start 5      #  refused               admitted

    Of 5 calls, old admitted 4 and new admitted 5. They disagreed about 1.

    """
  at_67 = """
    State timelines
     ms  old     new     after
      0  closed  closed
    360  open    open    call 1 failed

    Of 5 calls, old admitted 4 and new admitted 4. They disagreed about 0.

    """
  with_tool(() => {
    write_file("gateway.txt", gateway)
    command = "replay gateway.txt --min-results 3 --cool-down-ms 300 --failure-percent"
    expect run_command("{command} 66") == CommandResult { exit_code: 1, stdout: at_66 }
    expect run_command("{command} 67") == CommandResult { exit_code: 0, stdout: at_67 }
  })
}

test "a run gives the same report as replaying its printed trace" with scenarios {
  with_tool(() => {
    printed = run_command("trace --seed 3 --calls 50")
    expect printed.exit_code == 0 and printed.stdout.lines().size == 100
    expect run_command("run --seed 3 --calls 50 --max-trials 1")
      == run_command("replay - --max-trials 1", input: printed.stdout)
  })
}

test "a bad file, trace or setting is refused before anything is printed" with scenarios {
  with_tool(() => {
    expect run_command("replay x") == trouble("\"x\": no such file or folder")
    expect run_command("replay -", input: "5 start 1\n4 ok 1\n")
      == trouble("line 2: the time is earlier than the last event's")
    expect run_command(
      "replay -",
      input: "0 start 1\r\n\r\n# answered twice\r\n5 ok 1\r\n9 fail 1\r\n",
    ) == trouble("line 5: this call hasn't started, or has already replied")
    expect run_command("replay slow --min-results 0")
      == trouble("--min-results must be at least 1 (see --help)")
  })
}

test "the success of a call that the old breaker refused isn't shown as late" with scenarios {
  input = """
    0 start 1
    100 start 2
    200 fail 2
    1300 start 3
    1400 start 4
    1500 fail 1
    1600 ok 3
    1800 ok 4
    1900 start 5
    """
  printed = """
    State timelines
      ms  old        new        after
       0  closed     closed
     200  open       open       call 2 failed
    1200  half-open  half-open  a cool-down ended
    1500  open       half-open  call 1 failed, late
    1600  open       closed     call 3 succeeded, late for old

    # Disagreement 1: call 5 at 1900 ms
    # Old refused it while open, and new admitted it while closed.
    # reduced trace  #  old                   new
    0 start 1        #  admitted              admitted
    100 start 2      #  admitted              admitted
    200 fail 2       #  reply, now open       reply, now open
    # 1200           #  now half-open         now half-open
    1300 start 3     #  admitted              admitted
    1500 fail 1      #  late reply, now open  late reply
    1600 ok 3        #  late reply            reply, now closed
    1900 start 5     #  refused               admitted

    Of 5 calls, old admitted 3 and new admitted 4. They disagreed about 1.

    """
  check_replay("{hasty} --max-trials 1", input, printed)
}

test "the failure of a call that the old breaker refused isn't shown as late" with scenarios {
  input = """
    0 start 1
    500 fail 1
    600 start 2
    1700 start 3
    2200 start 4
    2700 start 5
    3800 fail 4
    4900 fail 3
    5000 fail 5
    5100 start 6
    """
  printed = """
    State timelines
      ms  old        new        after
       0  closed     closed
     500  open       open       call 1 failed
    1500  half-open  half-open  a cool-down ended
    3800  open       open       call 4 failed
    4800  half-open  half-open  a cool-down ended
    4900  open       half-open  call 3 failed, late

    # Disagreement 1: call 6 at 5100 ms
    # Old refused it while open, and new admitted it while half-open.
    # reduced trace  #  old                   new
    1700 start 3     #  admitted              admitted
    2200 start 4     #  admitted              admitted
    3800 fail 4      #  reply, now open       reply, now open
    # 4800           #  now half-open         now half-open
    4900 fail 3      #  late reply, now open  late reply
    5100 start 6     #  refused               admitted

    Of 6 calls, old admitted 3 and new admitted 4. They disagreed about 1.

    """
  check_replay(hasty, input, printed)
}

test "a success that the old breaker heard in time isn't shown as late" with scenarios {
  input = """
    0 start 1
    100 start 2
    300 start 3
    800 ok 3
    1000 start 4
    1500 fail 2
    2600 start 5
    3700 ok 1
    3800 fail 4
    4000 ok 5
    4100 start 6
    """
  printed = """
    State timelines
      ms  old        new        after
       0  closed     closed
    1500  open       open       call 2 failed
    2500  half-open  half-open  a cool-down ended
    3700  closed     half-open  call 1 succeeded, late
    4000  open       closed     call 5 succeeded

    # Disagreement 1: call 6 at 4100 ms
    # Old refused it while open, and new admitted it while closed.
    # reduced trace  #  old                     new
    0 start 1        #  admitted                admitted
    100 start 2      #  admitted                admitted
    300 start 3      #  admitted                admitted
    800 ok 3         #  reply                   reply
    1000 start 4     #  admitted                admitted
    1500 fail 2      #  reply, now open         reply, now open
    # 2500           #  now half-open           now half-open
    2600 start 5     #  admitted                admitted
    3700 ok 1        #  late reply, now closed  late reply
    3800 fail 4      #  late reply              late reply
    4000 ok 5        #  reply, now open         reply, now closed
    4100 start 6     #  refused                 admitted

    Of 6 calls, old admitted 5 and new admitted 6. They disagreed about 1.

    """
  check_replay("--min-results 2 --trials-to-close 1", input, printed)
}

test "a failure that the old breaker heard in time isn't shown as late" with scenarios {
  input = """
    0 start 1
    100 ok 1
    600 start 2
    700 start 3
    1200 fail 2
    2300 fail 3
    2800 start 4
    3900 start 5
    4400 fail 4
    5500 fail 5
    5700 start 6
    """
  printed = """
    State timelines
      ms  old        new        after
       0  closed     closed
    1200  open       open       call 2 failed
    2200  half-open  half-open  a cool-down ended
    2300  open       half-open  call 3 failed, late
    3300  half-open  half-open  a cool-down ended
    4400  half-open  open       call 4 failed
    5400  half-open  half-open  a cool-down ended
    5500  open       half-open  call 5 failed, late for new

    # Disagreement 1: call 4 at 2800 ms
    # Old refused it while open, and new admitted it while half-open.
    # reduced trace  #  old                   new
    0 start 1        #  admitted              admitted
    100 ok 1         #  reply                 reply
    600 start 2      #  admitted              admitted
    700 start 3      #  admitted              admitted
    1200 fail 2      #  reply, now open       reply, now open
    # 2200           #  now half-open         now half-open
    2300 fail 3      #  late reply, now open  late reply
    2800 start 4     #  refused               admitted

    # Disagreement 2: call 6 at 5700 ms
    # Old refused it while open, and new admitted it while half-open.
    # reduced trace  #  old                   new
    0 start 1        #  admitted              admitted
    100 ok 1         #  reply                 reply
    600 start 2      #  admitted              admitted
    700 start 3      #  admitted              admitted
    1200 fail 2      #  reply, now open       reply, now open
    # 2200           #  now half-open         now half-open
    2300 fail 3      #  late reply, now open  late reply
    2800 start 4     #  refused               admitted
    # 3300           #  now half-open         -
    3900 start 5     #  admitted              admitted
    4400 fail 4      #  -                     reply, now open
    # 5400           #  -                     now half-open
    5500 fail 5      #  reply, now open       late reply
    5700 start 6     #  refused               admitted

    Of 6 calls, old admitted 4 and new admitted 6. They disagreed about 2.

    """
  check_replay("--min-results 2", input, printed)
}

test "one disagreement is printed on request, and nothing else" with scenarios {
  printed = """
    # Disagreement 2: call 4 at 1500 ms
    # Old refused it while open, and new admitted it while half-open.
    # reduced trace  #  old                   new
    0 start 1        #  admitted              admitted
    100 start 2      #  admitted              admitted
    200 fail 2       #  reply, now open       reply, now open
    # 1200           #  now half-open         now half-open
    1300 fail 1      #  late reply, now open  late reply
    1500 start 4     #  refused               admitted

    """
  check_replay("--disagreement 2 {hasty}", two_splits, printed)
}

test "a disagreement has the same number alone as in the full report" with scenarios {
  number = each(1..=3)
  with_tool(() => {
    full = run_command("replay - {hasty}", input: two_splits)
    alone = run_command("replay - {hasty} --disagreement {number}", input: two_splits)
    expect alone.exit_code == 1 and alone.stdout.starts_with("# Disagreement {number}: ")
    expect full.stdout.contains(alone.stdout.lines()[..2].join("\n"))
  })
}

test "a disagreement that the run doesn't have is refused" with scenarios {
  with_tool(() => {
    expect run_command("replay - --disagreement 4 {hasty}", input: two_splits)
      == trouble("no disagreement 4: the run has 3")
    expect run_command("run --calls 0 --disagreement 1000")
      == trouble("no disagreement 1000: the run has 0")
    for number in [0, -1] {
      expect run_command("run --disagreement {number}")
        == trouble("--disagreement must be at least 1 (see --help)")
    }
  })
}

test "an overview and one disagreement can't both be asked for" with scenarios {
  with_tool(() => {
    for command in ["run", "replay slow"] {
      expect run_command("{command} --overview --disagreement 1")
        == trouble("--overview can't be used with --disagreement (see --help)")
    }
  })
}

test "an overview has no times to move, and --help lists the option" with scenarios {
  with_tool(() => {
    for command in ["run", "replay slow", "run --disagreement 1"] {
      expect run_command("{command} --from-zero --overview")
        == trouble("--overview can't be used with --from-zero (see --help)")
      expect run_command("{command} --help").stdout.contains("--from-zero")
    }
  })
}
