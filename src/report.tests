import ./samples { blocks, busy_trace, small_settings }
import ./settings { Settings }
import ./shadow
import ./trace

test "a timeline says for which breaker a reply was late" {
  // Call 1's late failure reopens the old breaker alone, so trial 3 is late only for that one.
  events = trace.parse("0 start 1\n0 start 2\n0 fail 2\n1000 start 3\n1100 fail 1\n2100 ok 3")
  steps = shadow.run(Settings { min_results: 1, trials_to_close: 1 }, events)
  expect timelines(steps).lines()[5..] == [
    "1100  open       half-open  call 1 failed, late",
    "2100  half-open  half-open  a cool-down ended",
    "2100  closed     closed     call 3 succeeded, late for old",
  ]
}

test "a summary groups its digits" {
  events = trace.parse(List.filled_by(1000, call => "0 start {call}\n").join(""))
  expect summary(shadow.run(Settings {}, events))
    == "Of 1,000 calls, old admitted 1,000 and new admitted 1,000. They disagreed about 0.\n"
}

test "an overview groups the digits of counts and durations, but not of times or numbers" {
  steps = shadow.run(Settings {}, trace.parse("2000 start 1\n3000 start 2"))
  split = Split {
    from: 0,
    until: 1,
    late: [trace.Event { at: 1500, action: :ok, call: 4000 }],
    first_disagreement: 1001,
    last_disagreement: 7000,
    only_old: Outcomes { ok: 1000, failed: 2000, unanswered: 3000 },
    only_new: Outcomes { ok: 0, failed: 0, unanswered: 0 },
  }

  expect split_block(1000, split, steps).lines() == [
    "Split 1000: 2000 ms to 3000 ms",
    "Late replies: 1500 ok 4000",
    "Disagreements: 1001 to 7000",
    "Only old admitted: 1,000 ok, 2,000 failed, 3,000 unanswered",
    "Only new admitted: 0 ok, 0 failed, 0 unanswered",
  ]

  totals = Totals { admitted_failed: 1000, refused_ok: 2000, open_ms: 3000, half_open_ms: 4000 }
  expect service(totals)
    == "admitted 1,000 failed, refused 2,000 ok, open 3,000 ms, half-open 4,000 ms"
}

fn text_of(block: Block, steps: [Step]) -> Text {
  index = steps.find(block.found.step) else panic("a disagreement is a step of its run")
  disagreement(7, block, FullRun.new(steps[..index + 1]))
}

test "a printed disagreement reads back as its reduced trace, and says who admitted the call" {
  var by_old = 0, by_new = 0
  for seed in 0..40 {
    settings = small_settings(u32(seed))
    steps = shadow.run(settings, busy_trace(u32(seed), 50))
    for block in blocks(settings, steps) {
      printed = text_of(block, steps)
      events = trace.parse(printed)
      expect events == block.found.reduced

      disputed = try events.last()
      Step { legacy, replacement, .. } = block.found.step
      (old_verb, new_verb) = if legacy.part == :admitted {
        by_old += 1
        ("admitted", "refused")
      } else {
        by_new += 1
        ("refused", "admitted")
      }

      expect printed.lines()[..2] == [
        "# Disagreement 7: call {disputed.call} at {disputed.at} ms",
        "# Old {old_verb} it while {legacy.state.label}, "
          + "and new {new_verb} it while {replacement.state.label}.",
      ]
    }
  }

  expect by_old >= 10 and by_new >= 10
}

// A block's table, without its times and its padding.
fn columns(lines: [Str]) -> List<Text> {
  lines.map(line => (line.cut_last('#').1 else "").words().list().join(" "))
}

test "a moved block's amount gives back the full run's times, and its columns are the same" {
  var moved = 0
  for seed in 40..60 {
    settings = small_settings(u32(seed))
    steps = shadow.run(settings, busy_trace(u32(seed), 50))
    plain = blocks(settings, steps)
    for index, block in blocks(settings, steps, from_zero: true) {
      printed = text_of(block, steps)
      lines = printed.lines()
      amount = try (try lines[2].words().get(2)).to_int()
      expect lines[2] == "# Add {amount} ms for the full run's times."

      events = trace.parse(printed)
      expect events.map(event => trace.Event { ..event, at: event.at + amount })
        == plain[index].found.reduced

      disputed = try events.last()
      expect lines[0] == "# Disagreement 7: call {disputed.call} at {disputed.at} ms"
      expect columns(lines[3..]) == columns(text_of(plain[index], steps).lines()[2..])
      if amount > 0 { moved += 1 }
    }
  }

  expect moved >= 10
}
