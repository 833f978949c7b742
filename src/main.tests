// Tests of the command line, and helpers for any test that runs the command. They run the real main
// and the real Go code, on a simulated machine. Each feature's own tests are beside its module.
import server/scenarios { CommandResult, run_command, write_file }

const slow_success_file: [u8] = embed "../traces/slow-success.txt"
pub const slow_success: Text = slow_success_file.utf8_lossy()

// One failure opens a breaker, and one successful trial closes it.
pub const hasty = "--min-results 1 --trials-to-close 1"

// With the hasty settings, this has three disagreements in two splits.
pub const two_splits = """
  0 start 1
  100 start 2
  200 fail 2
  1300 fail 1
  1400 start 3
  1500 start 4
  1600 fail 4
  2700 start 5
  2800 ok 5
  2900 start 6
  3000 fail 6
  4100 start 7
  4200 start 8
  4300 ok 7
  4400 ok 8
  """

// The machine has the slow-success trace in a file named slow.
pub fn with_tool(scene: fn()) {
  scenarios.run(main, autostart: false, files: [("slow", slow_success)], scene)
}

pub fn check_command(command: Str, printed: Str, exit_code: u8 = 1) {
  with_tool(() => {
    expect run_command(command) == CommandResult { exit_code, stdout: printed }
  })
}

pub fn check_replay(options: Str, input: Str, printed: Str, exit_code: u8 = 1) {
  with_tool(() => {
    expect run_command("replay - {options}", input: input)
      == CommandResult { exit_code, stdout: printed }
  })
}

pub fn trouble(message: Str) -> CommandResult {
  CommandResult { exit_code: 2, stderr: "breaker-double: {message}\n" }
}

test "a seed always makes up the same trace" with scenarios {
  printed = """
    56 start 1
    204 ok 1
    231 start 2
    255 ok 2
    261 start 3
    374 ok 3
    438 start 4
    527 ok 4

    """
  check_command("trace --seed 7 --calls 4", printed, exit_code: 0)
}

test "a file from Windows is read, and two failures in three are 66% but not 67%" with scenarios {
  gateway = "\u{feff}# From the gateway\r\n0 start 1\r\n10 start 2\r\n20 ok 2\r\n\r\n30 start 3\r\n"
    + "40 fail 3  # timed out\r\n50 start 4\r\n60 fail 4\r\n360 fail 1\r\n360 start 5\r\n"
  at_66 = """
    State timelines
     ms  old        new        after
      0  closed     closed
     60  open       open       call 4 failed
    360  half-open  half-open  a cool-down ended
    360  open       half-open  call 1 failed, late

    # Disagreement 1: call 5 at 360 ms
    # Old refused it while open, and new admitted it while half-open.
    # reduced trace  #  old                   new
    0 start 1        #  admitted              admitted
    10 start 2       #  admitted              admitted
    20 ok 2          #  reply                 reply
    30 start 3       #  admitted              admitted
    40 fail 3        #  reply                 reply
    50 start 4       #  admitted              admitted
    60 fail 4        #  reply, now open       reply, now open
    # 360            #  now half-open         now half-open
    360 fail 1       #  late reply, now open  late reply
    360 start 5      #  refused               admitted

    Of 5 calls, old admitted 4 and new admitted 5. They disagreed about 1.

    """
  at_67 = """
    State timelines
     ms  old     new     after
      0  closed  closed
    360  open    open    call 1 failed

    Of 5 calls, old admitted 4 and new admitted 4. They disagreed about 0.

    """
  with_tool(() => {
    write_file("gateway.txt", gateway)
    command = "replay gateway.txt --min-results 3 --cool-down-ms 300 --failure-percent"
    expect run_command("{command} 66") == CommandResult { exit_code: 1, stdout: at_66 }
    expect run_command("{command} 67") == CommandResult { exit_code: 0, stdout: at_67 }
  })
}

test "a run gives the same report as replaying its printed trace" with scenarios {
  with_tool(() => {
    printed = run_command("trace --seed 3 --calls 50")
    expect printed.exit_code == 0 and printed.stdout.lines().size == 100
    expect run_command("run --seed 3 --calls 50 --max-trials 1")
      == run_command("replay - --max-trials 1", input: printed.stdout)
  })
}

test "a bad file, trace or setting is refused before anything is printed" with scenarios {
  with_tool(() => {
    expect run_command("replay x") == trouble("\"x\": no such file or folder")
    expect run_command("replay -", input: "5 start 1\n4 ok 1\n")
      == trouble("line 2: the time is earlier than the last event's")
    expect run_command(
      "replay -",
      input: "0 start 1\r\n\r\n# answered twice\r\n5 ok 1\r\n9 fail 1\r\n",
    ) == trouble("line 5: this call hasn't started, or has already replied")
    expect run_command("replay slow --min-results 0")
      == trouble("--min-results must be at least 1 (see --help)")
  })
}

test "an overview and one disagreement can't both be asked for" with scenarios {
  with_tool(() => {
    for command in ["run", "replay slow"] {
      expect run_command("{command} --overview --disagreement 1")
        == trouble("--overview can't be used with --disagreement (see --help)")
    }
  })
}

test "an overview has no times to move, and --help lists the option" with scenarios {
  with_tool(() => {
    for command in ["run", "replay slow", "run --disagreement 1"] {
      expect run_command("{command} --from-zero --overview")
        == trouble("--overview can't be used with --from-zero (see --help)")
      expect run_command("{command} --help").stdout.contains("--from-zero")
    }
  })
}
