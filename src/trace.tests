test "a trace may have comments, blank lines, ties and calls that never reply" {
  events =
    parse("# An outage\r\n\n  0 start 7  # slow\n0\tstart 2\r\n15 fail 2\n15 start 3\n20 ok 3")
  expect events[2] == Event { at: 15, action: :fail, call: 2 }
  expect format(events) == "0 start 7\n0 start 2\n15 fail 2\n15 start 3\n20 ok 3\n"
}

test "a comment ends with its line, even if that ends in CR alone" {
  expect format(parse("# An outage\r0 start 1\r5 fail 1\r")) == "0 start 1\n5 fail 1\n"
  expect format(parse("0 start 1  # slow\r5 fail 1\n")) == "0 start 1\n5 fail 1\n"
}

test "a byte-order mark is skipped at the start, and refused anywhere else" {
  expect format(parse("\u{feff}{each("", "# An outage\r\n")}0 start 1\r\n")) == "0 start 1\n"
  expect parse("\u{feff}0 start 1\r\n0\r\n") fails InvalidLine { line_number: 2, .. }
  expect problem_in("\u{feff}10 ok 1") == (2, :bad_time)
}

expect parse("").is_empty()
expect parse("9223372036854 start 9223372036854775807").size == 1

// Returns what's wrong with `lines` when they follow a valid line.
fn problem_in(lines: Str) -> (Int, Problem)? {
  _ = parse("10 start 1\n{lines}") catch e { return (e.line_number, e.problem) }
  none
}

test problem_in {
  "10 ok 1"                      => none
  "10 ok"                        => (2, :bad_line)
  "10 ok 1 now"                  => (2, :bad_line)
  "-1 ok 1"                      => (2, :bad_time)
  "9223372036855 ok 1"           => (2, :bad_time)
  "10 done 1"                    => (2, :bad_action)
  "10 start a"                   => (2, :bad_call)
  "10 start 9223372036854775808" => (2, :bad_call)
  "\n9 ok 1"                     => (3, :time_went_back)
  "10 start 1"                   => (2, :started_twice)
  "10 ok 1\n10 start 1"          => (3, :started_twice)
  "10 fail 2"                    => (2, :not_outstanding)
  "10 ok 1\n10 fail 1"           => (3, :not_outstanding)
}

table LineEnd | bytes: Str {
  lf          | "\n"
  cr_lf       | "\r\n"
  cr          | "\r"
}

test "a trace reads the same, and a refusal names its line, however each line ends" (
  lines: List<(LineEnd, Bool)>,
) {
  var text = "", events = List<Event>()
  for index, (end, has_event) in lines {
    if has_event {
      events.push(Event { at: 10, action: :start, call: index + 2 })
      text.add("10 start {index + 2} ")
    }

    text.add("# a note{end.bytes}")
  }

  expect parse(text) == events
  expect problem_in("{text}10 start\r\n") == (lines.size + 2, :bad_line)
}
