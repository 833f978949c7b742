# Notes

## Open questions about the spec
- **May a very long block have events to spare?** Some disagreements need every trial of a long outage,
  and checking that none of them can go takes over a minute (README.md, "How long it takes"). Today
  every block is checked, however long it is.

## Rules that must always hold
1. Neither breaker goes from closed to open on fewer than the required number of results.
2. Neither breaker has more trial calls outstanding than their limit.
3. In the replacement, a reply to a call made before the breaker opened never counts as a
   successful trial.
4. An open breaker lets nothing through until its cool-down is over, and a closed one refuses
   nothing.
5. The full report has every disagreement about admitting a call. A reduced trace, printed alone or
   in the full report, shows the same disagreement when it's replayed.
6. Every reply that a reduced trace shows as late for the old breaker was late for the old breaker
   in the full run.
7. Every disagreement belongs to exactly one split and is counted once in that split's `Only` lines,
   so that these add up to the summary's number.
8. Every reply that the overview names was late for the old breaker in the full run, and reached it
   while it wasn't open.
9. With `--from-zero`, adding a block's amount to the time of any event in it gives that event's time
   in the full run. Without it, no time is moved and no block has an amount.
10. Any block, saved and replayed with the same settings, goes through just the steps that it shows.
11. Every note in a block is true of the full run, and every row that calls for one has it.

## Other rules
- The required number of results guards only the step from closed to open. One failed trial reopens
  a half-open breaker, and in the old one so does one late failure.
- In both breakers, a trial holds its place until it replies, with no time limit, even if the breaker
  reopens or closes meanwhile.
- The replacement ignores every late reply, failures too. So a late failure can't reopen it, and
  neither kind enters the rolling counts once it has closed again.
- The Go code stays in its sandbox, though reducing is slower for it.
- A closed breaker checks its window after every result, even a success. It opens when the window
  has `--min-results` results and at least `--failure-percent` of them are failures.
- The window's buckets are counted from 0 ms, and results expire a whole bucket at a time. Closing
  empties it, and the trials that closed the breaker aren't put in it.
- A cool-down that ends at the time of an event ends before that event. A timeline stops at the
  trace's last event.
- A trial that replies after its breaker has closed, and before it opens again, is an ordinary result.
- A breaker never sees the reply to a call that it refused. The report shows that as `-`.
- In a trace, a call starts once and replies at most once. Time can't go backward, or past what Go's
  `time.Duration` holds, which is about 292 years. A trace that breaks these is refused whole.
- A trace's lines may end in LF, CR LF or CR, and a UTF-8 byte-order mark at its start is
  skipped.
- "The same disagreement" means the same call at the same time, less any amount that its block was
  moved by, with each breaker giving the same answer in the same state.
- `--from-zero` moves a block so that its first event is at 0 ms, if replaying it from there gives just
  the `old` and `new` columns that it shows. Otherwise it moves by as many whole buckets as it can.
  Either way, only the block's times and padding change.
- `--overview` with `--from-zero` is refused by those two names, even if `--disagreement` is given too.
- A made-up trace depends only on `--seed` and `--calls`, and not on the breakers' settings.
- Unless one is under way, a split begins at an event that leaves the breakers in different states,
  or at a call that they disagree about. It ends at the next event that leaves both closed.
- A split names the late replies that the old breaker was counting as it began, that event included:
  those since it turned half-open, or if it was closed, those still in its window.
- The overview's times in each state stop at the trace's last event.
- Counts and durations have thousands commas. Times, and the numbers that name calls, splits and
  disagreements, don't. So a refusal reads `no disagreement 2000: the run has 1,500`.
- `--overview` reduces nothing, and takes time in proportion to the trace. `--disagreement N` reduces
  only the Nth.
