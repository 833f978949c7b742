import ./shadow
import ./trace

fn deciding(settings: Settings, text: Str) -> List<Int> {
  calls(settings, shadow.run(settings, trace.parse(text))).keys().sorted()
}

// Each call replies at once, 10 ms after the one before it.
fn at_once(replies: Str) -> Text {
  var text = ""
  for index, reply in replies.words().list() {
    text.add("{index * 10} start {index + 1}\n{index * 10} {reply} {index + 1}\n")
  }

  text
}

test "an opening keeps the required number of results, and failures first" {
  replies = at_once("ok ok ok ok fail fail fail ok fail fail")
  expect deciding(Settings {}, replies) == [6, 7, 9, 10]
  expect deciding(Settings {}, at_once("ok ok ok fail fail fail")) == [3, 4, 5, 6]
  expect deciding(Settings {}, at_once("ok ok ok fail fail")) == []
}

test "a failure that has left the window isn't kept" {
  settings = Settings { min_results: 2, bucket_ms: 20, buckets: 1 }
  expect deciding(settings, "0 start 1\n0 fail 1\n20 start 2\n20 ok 2\n30 start 3\n30 fail 3")
    == [2, 3]
}

test "one breaker's trial counts toward the results that open the other" {
  // Call 1 closes the old breaker. It then counts trial 5, so of 6 to 8 it only needs the last.
  text = """
    0 start 1
    0 start 2
    0 start 3
    0 start 4
    0 fail 3
    0 fail 4
    500 ok 2
    1000 ok 1
    1000 start 5
    1000 fail 5
    1000 start 6
    1000 start 7
    1000 start 8
    1000 ok 6
    1000 fail 7
    1000 fail 8
    """
  settings = Settings { min_results: 2, failure_percent: 70, trials_to_close: 1 }
  expect deciding(settings, text) == [1, 3, 4, 5, 8]
}
