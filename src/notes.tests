// The notes as the command prints them: first in examples, and then against a model.
import server/scenarios { run_command }
import ./main { check_replay, hasty, with_tool }
import ./samples { busy_trace, small_settings }
import ./settings { Settings }

test "a late reply that the old breaker really ignored gets a note" with scenarios {
  input = """
    0 start 1
    100 ok 1
    600 start 2
    1600 start 3
    2600 fail 3
    3600 ok 2
    4600 start 4
    4700 start 5
    4800 fail 4
    5800 start 6
    5900 start 7
    6400 fail 7
    6900 fail 5
    7000 start 8
    """
  printed = """
    # Disagreement 2: call 8 at 7000 ms
    # Old refused it while open, and new admitted it while half-open.
    # reduced trace  #  old                   new
    4600 start 4     #  admitted              admitted
    4700 start 5     #  admitted              admitted
    4800 fail 4      #  reply, now open       reply, now open
    # 5800           #  now half-open         now half-open
    6900 fail 5      #  late reply, now open  late reply       full run: old ignored it
    7000 start 8     #  refused               admitted

    """
  check_replay("{hasty} --disagreement 2", input, printed)
}

test "a hung call that had really replied gets a note" with scenarios {
  input = """
    0 start 1
    100 start 2
    200 fail 2
    1200 fail 1
    1700 start 3
    2700 fail 3
    2800 start 4
    3800 start 5
    4800 fail 4
    5800 start 6
    """
  printed = """
    # Disagreement 4: call 6 at 5800 ms
    # Old admitted it while half-open, and new refused it while half-open.
    # reduced trace  #  old                   new
    0 start 1        #  admitted              admitted
    100 start 2      #  admitted              admitted
    200 fail 2       #  reply, now open       reply, now open
    # 1200           #  now half-open         now half-open
    1200 fail 1      #  late reply, now open  late reply
    1700 start 3     #  refused               admitted         full run: replied before call 6
    # 2200           #  now half-open         -
    5800 start 6     #  admitted              refused

    """
  options = "{hasty} --max-trials 1 --disagreement 4"
  check_replay(options, input, printed)
}

test "a hung call that only replied after the disputed call gets none" with scenarios {
  input = """
    0 start 1
    100 start 2
    200 fail 2
    1200 fail 1
    1700 start 3
    5800 start 4
    5900 ok 3
    """
  printed = """
    State timelines
      ms  old        new        after
       0  closed     closed
     200  open       open       call 2 failed
    1200  half-open  half-open  a cool-down ended
    1200  open       half-open  call 1 failed, late
    2200  half-open  half-open  a cool-down ended
    5900  half-open  closed     call 3 succeeded

    # Disagreement 1: call 3 at 1700 ms
    # Old refused it while open, and new admitted it while half-open.
    # reduced trace  #  old                   new
    0 start 1        #  admitted              admitted
    100 start 2      #  admitted              admitted
    200 fail 2       #  reply, now open       reply, now open
    # 1200           #  now half-open         now half-open
    1200 fail 1      #  late reply, now open  late reply
    1700 start 3     #  refused               admitted

    # Disagreement 2: call 4 at 5800 ms
    # Old admitted it while half-open, and new refused it while half-open.
    # reduced trace  #  old                   new
    0 start 1        #  admitted              admitted
    100 start 2      #  admitted              admitted
    200 fail 2       #  reply, now open       reply, now open
    # 1200           #  now half-open         now half-open
    1200 fail 1      #  late reply, now open  late reply
    1700 start 3     #  refused               admitted
    # 2200           #  now half-open         -
    5800 start 4     #  admitted              refused

    Of 4 calls, old admitted 3 and new admitted 3. They disagreed about 2.

    """
  check_replay("{hasty} --max-trials 1", input, printed)
}

test "a disagreement that never happened gets a note" with scenarios {
  input = """
    0 start 1
    100 start 2
    1100 start 3
    1200 start 4
    2200 start 5
    2700 fail 2
    2800 ok 5
    3800 ok 1
    3900 fail 4
    4000 start 6
    4100 start 7
    4200 ok 3
    5200 start 8
    """
  printed = """
    State timelines
      ms  old        new        after
       0  closed     closed
    2800  open       open       call 5 succeeded
    3800  half-open  half-open  a cool-down ended
    3800  closed     half-open  call 1 succeeded, late
    4200  open       half-open  call 3 succeeded, late
    5200  half-open  half-open  a cool-down ended

    # Disagreement 1: call 8 at 5200 ms
    # Old admitted it while half-open, and new refused it while half-open.
    # reduced trace  #  old                   new
    100 start 2      #  admitted              admitted
    1200 start 4     #  admitted              admitted
    2200 start 5     #  admitted              admitted
    2700 fail 2      #  reply                 reply
    2800 ok 5        #  reply, now open       reply, now open
    # 3800           #  now half-open         now half-open
    3900 fail 4      #  late reply, now open  late reply
    4000 start 6     #  refused               admitted         full run: both admitted
    4100 start 7     #  refused               admitted         full run: both admitted
    # 4900           #  now half-open         -
    5200 start 8     #  admitted              refused

    Of 8 calls, old admitted 8 and new admitted 7. They disagreed about 1.

    """
  check_replay("--min-results 2 --trials-to-close 1", input, printed)
}

test "a moved block has its notes too" with scenarios {
  input = """
    1799251200037 start 1
    1799251201037 start 2
    1799251202037 fail 1
    1799251203037 fail 2
    1799251203137 start 3
    1799251204137 ok 3
    1799251205137 start 4
    1799251206137 start 5
    1799251206237 fail 5
    1799251207237 ok 4
    1799251207737 start 6
    1799251208237 start 7
    """
  printed = """
    # Disagreement 3: call 7 at 8200 ms
    # Old admitted it while closed, and new refused it while half-open.
    # Add 1799251200037 ms for the full run's times.
    # reduced trace  #  old                   new
    0 start 1        #  admitted              admitted
    1000 start 2     #  admitted              admitted
    2000 fail 1      #  reply, now open       reply, now open
    # 3000           #  now half-open         now half-open
    3000 fail 2      #  late reply, now open  late reply
    3100 start 3     #  refused               admitted         full run: replied before call 7
    # 4000           #  now half-open         -
    5100 start 4     #  admitted              refused          full run: both admitted
    7200 ok 4        #  reply, now closed     -
    8200 start 7     #  admitted              refused

    """
  check_replay("{hasty} --max-trials 1 --disagreement 3 --from-zero", input, printed)
}

test "a block with a note replays as it reads, and is then a full run that needs none"
    with scenarios {
  input = """
    # Disagreement 2: call 8 at 7000 ms
    # Old refused it while open, and new admitted it while half-open.
    # reduced trace  #  old                   new
    4600 start 4     #  admitted              admitted
    4700 start 5     #  admitted              admitted
    4800 fail 4      #  reply, now open       reply, now open
    # 5800           #  now half-open         now half-open
    6900 fail 5      #  late reply, now open  late reply       full run: old ignored it
    7000 start 8     #  refused               admitted
    """
  printed = """
    State timelines
      ms  old        new        after
       0  closed     closed
    4800  open       open       call 4 failed
    5800  half-open  half-open  a cool-down ended
    6900  open       half-open  call 5 failed, late

    # Disagreement 1: call 8 at 7000 ms
    # Old refused it while open, and new admitted it while half-open.
    # reduced trace  #  old                   new
    4600 start 4     #  admitted              admitted
    4700 start 5     #  admitted              admitted
    4800 fail 4      #  reply, now open       reply, now open
    # 5800           #  now half-open         now half-open
    6900 fail 5      #  late reply, now open  late reply
    7000 start 8     #  refused               admitted

    Of 3 calls, old admitted 2 and new admitted 3. They disagreed about 1.

    """
  check_replay(hasty, input, printed)
}

// Finds a call's start or its reply.
fn index_of(steps: [Step], call: Int, is_start: Bool) -> Int? {
  steps.find_where(step => step.event?.call == call and (step.event?.action == :start) == is_start)
}

// A plain model of the notes that one row of a block calls for, by the table in README.md. It
// searches the whole run for each thing that it needs, and shares no code with `FullRun`.
fn notes_due(full: [Step], block: [Step], row: Int) -> List<Text> {
  shown = block[row]
  event = shown.event else return []
  at = index_of(full, event.call, event.action == :start) else panic("a made-up event")
  var due = List<Text>()
  parts = (shown.legacy.part, shown.replacement.part)
  real = (full[at].legacy.part, full[at].replacement.part)
  if parts is (:admitted, :refused) | (:refused, :admitted) and real != parts {
    due.push(match real {
      (:admitted, :admitted) => "both admitted"
      (:admitted, _) => "only old admitted"
      (_, :admitted) => "only new admitted"
      else => "both refused"
    })
  }

  if event.action == :start and index_of(block, event.call, false) is none {
    disputed = block.last()?.event else panic("a block ends with a call")
    until = index_of(full, disputed.call, true) else panic("a made-up call")
    if index_of(full, event.call, false) is some(reply) and reply < until {
      due.push("replied before call {disputed.call}")
    }
  }

  if shown.legacy.part == :late_reply and block[row - 1].legacy.state != :open {
    if full[at - 1].legacy.state == :open { due.push("old ignored it") }
  }

  due
}

// Replays a printed block, and checks each row's note and its place. Returns the notes.
fn check_notes(settings: Settings, full: [Step], printed: Str) -> List<Text> {
  block = shadow.run(settings, trace.parse(printed))
  table_lines = printed.lines().last_items(block.size + 1)
  expect table_lines[0].starts_with("# reduced trace") and table_lines[0].ends_with("new")

  bare = table_lines.map(line => line.cut_text("full run: ").0.trim_end())
  width = bare.map(line => line.size).max() else panic("a block has rows")
  var notes = List<Text>()
  for row, line in table_lines[1..] {
    due = notes_due(full, block, row)
    if due.is_empty() {
      expect line == bare[row + 1]
    } else {
      expect line == "{bare[row + 1].pad_end(width)}  full run: {due.join("; ")}"
    }

    notes.push(due.join("; "))
  }

  notes
}

fn as_options(settings: Settings) -> Text {
  "--min-results {settings.min_results} --failure-percent {settings.failure_percent} "
    + "--bucket-ms {settings.bucket_ms} --buckets {settings.buckets} "
    + "--cool-down-ms {settings.cool_down_ms} --max-trials {settings.max_trials} "
    + "--trials-to-close {settings.trials_to_close}"
}

// Checks every block of the full report, and the last one alone. Returns their notes.
fn check_report(settings: Settings, events: [Event], view: Str) -> List<Text> {
  full = shadow.run(settings, events)
  total = full.count(step => step.is_disagreement())
  if total == 0 { return [] }

  command = "replay - {as_options(settings)} {view}"
  printed = run_command(command, input: trace.format(events)).stdout
  alone = run_command("{command} --disagreement {total}", input: trace.format(events)).stdout
  blocks = printed.split_text("\n\n").filter(part => part.starts_with("# Disagreement"))
  expect blocks.size == total
  blocks.flat_map(block => check_notes(settings, full, block)) + check_notes(settings, full, alone)
}

// Drawn traces seldom have a block that shows a disagreement backward. These have one each way.
const shown_backward: List<Text> = [
  """
    200 start 1
    300 start 2
    600 fail 1
    2300 fail 2
    2400 start 3
    2500 ok 3
    2500 start 4
    5600 start 5
    5700 start 6
    6900 fail 4
    7900 start 7
    """,
  """
    600 start 1
    1200 start 2
    1300 start 3
    1300 fail 3
    2300 fail 1
    2300 start 4
    3400 start 5
    3700 ok 4
    4900 start 6
    7000 ok 2
    7700 fail 6
    7800 start 7
    7900 fail 7
    8900 start 8
    """,
]

test "each row has just the notes that the full run calls for, in every view" with scenarios {
  set_time_limit(120s)
  var notes = List<Text>()
  with_tool(() => {
    for seed in 0..70 {
      view = if seed % 2 == 0 { "" } else { "--from-zero" }
      notes.append(check_report(small_settings(u32(seed)), busy_trace(u32(seed), 60), view))
    }

    settings = Settings { min_results: 1, max_trials: 1, trials_to_close: 1 }
    for text in shown_backward { notes.append(check_report(settings, trace.parse(text), "")) }
  })

  expect notes.any(note => note.contains("; "))
  for kind in [
    "old ignored it", "replied", "both admitted", "both refused", "only old", "only new",
  ] {
    expect notes.count(note => note.contains(kind)) >= 2
  }
}
