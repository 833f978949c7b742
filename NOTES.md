# Notes

## Open questions about the spec
None.

## Rules that must always hold
1. Neither breaker goes from closed to open on fewer than the required number of results.
2. Neither breaker has more trial calls outstanding than their limit.
3. In the replacement, a reply to a call made before the breaker opened never counts as a
   successful trial.
4. An open breaker lets nothing through until its cool-down is over, and a closed one refuses
   nothing.
5. Every disagreement about admitting a call is reported, and its reduced trace shows the same
   disagreement when it's replayed.
6. Every reply that a reduced trace shows as late for the old breaker was late for the old breaker
   in the full run.

## Other rules
- The required number of results guards only the step from closed to open. One failed trial reopens
  a half-open breaker, and in the old one so does one late failure.
- In both breakers, a trial holds its place until it replies, with no time limit, even if the breaker
  reopens or closes meanwhile.
- The replacement ignores every late reply, failures too. So a late failure can't reopen it, and
  neither kind enters the rolling counts once it has closed again.
- The Go code stays in its sandbox, though reducing is slower for it.
- A closed breaker checks its window after every result, even a success. It opens when the window
  has `--min-results` results and at least `--failure-percent` of them are failures.
- The window's buckets are counted from 0 ms, and results expire a whole bucket at a time. Closing
  empties it, and the trials that closed the breaker aren't put in it.
- A cool-down that ends at the time of an event ends before that event. A timeline stops at the
  trace's last event.
- A trial that replies after its breaker has closed, and before it opens again, is an ordinary result.
- A breaker never sees the reply to a call that it refused. The report shows that as `-`.
- In a trace, a call starts once and replies at most once. Time can't go backward, or past what Go's
  `time.Duration` holds, which is about 292 years. A trace that breaks these is refused whole.
- A trace's lines may end in LF, CR LF or CR, and a UTF-8 byte-order mark at its start is
  skipped.
- "The same disagreement" means the same call at the same time, with each breaker giving the same
  answer in the same state.
- A made-up trace depends only on `--seed` and `--calls`, and not on the breakers' settings.
