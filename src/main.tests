// These tests run the real main and the real Go code, on a simulated machine.
import server/scenarios { CommandResult, run_command }

const slow_success: [u8] = embed "../traces/slow-success.txt"

fn with_tool(scene: fn()) {
  scenarios.run(main, autostart: false, files: [("slow", slow_success.utf8_lossy())], scene)
}

const slow_success_report = """
  State timelines
    ms  old        new        after
     0  closed     closed
   410  open       open       call 6 failed
  1410  half-open  half-open  a cool-down ended
  1510  closed     half-open  call 2 succeeded, late
  1610  closed     open       call 7 failed

  # Disagreement 1: call 8 at 1700 ms
  # Old admitted it while closed, and new refused it while open.
  # reduced trace  #  old                     new
  0 start 1        #  admitted                admitted
  10 start 2       #  admitted                admitted
  100 start 3      #  admitted                admitted
  110 fail 3       #  reply                   reply
  200 start 4      #  admitted                admitted
  210 fail 4       #  reply                   reply
  300 start 5      #  admitted                admitted
  310 fail 5       #  reply                   reply
  400 start 6      #  admitted                admitted
  410 fail 6       #  reply, now open         reply, now open
  # 1410           #  now half-open           now half-open
  1500 ok 1        #  late reply              late reply
  1510 ok 2        #  late reply, now closed  late reply
  1600 start 7     #  admitted                admitted
  1610 fail 7      #  reply                   reply, now open
  1700 start 8     #  admitted                refused

  Of 8 calls, old admitted 8 and new admitted 7. They disagreed about 1.

  """

test "slow successes part the timelines, and lead to a disagreement" with scenarios {
  with_tool(() => {
    expect run_command("replay slow") == CommandResult { exit_code: 1, stdout: slow_success_report }
  })
}

test "breakers that agree exit with 0" with scenarios {
  with_tool(() => {
    patient = run_command("replay slow --min-results 9")
    expect patient.exit_code == 0 and patient.stdout.ends_with("They disagreed about 0.\n")
    empty = run_command("replay -", input: "")
    expect empty.exit_code == 0 and empty.stdout.contains("Of 0 calls")
  })
}

test "a run gives the same report as replaying its printed trace" with scenarios {
  with_tool(() => {
    printed = run_command("trace --seed 3 --calls 50")
    expect printed.exit_code == 0 and printed.stdout.lines().size == 100
    expect run_command("run --seed 3 --calls 50 --max-trials 1")
      == run_command("replay - --max-trials 1", input: printed.stdout)
  })
}

fn trouble(message: Str) -> CommandResult {
  CommandResult { exit_code: 2, stderr: "breaker-double: {message}\n" }
}

test "a bad file, trace or setting is refused before anything is printed" with scenarios {
  with_tool(() => {
    expect run_command("replay x") == trouble("\"x\": no such file or folder")
    expect run_command("replay -", input: "5 start 1\n4 ok 1\n")
      == trouble("line 2: the time is earlier than the last event's")
    expect run_command("replay slow --min-results 0")
      == trouble("--min-results must be at least 1 (see --help)")
  })
}
