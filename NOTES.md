# Notes

## Rules that must always hold
1. Neither breaker goes from closed to open on fewer than the required number of results.
2. Neither breaker has more trial calls outstanding than their limit.
3. In the replacement, a reply to a call made before the breaker opened never counts as a
   successful trial.
4. An open breaker lets nothing through until its cool-down is over, and a closed one refuses
   nothing.
5. The full report has every disagreement about admitting a call.
6. Any block, saved and replayed with the same settings, goes through just the steps that it shows,
   and ends in the same disagreement. That's the same call at the same time, less any amount that the
   block was moved by, with each breaker giving the same answer in the same state.
7. Every reply that a block shows as late for the old breaker, or that the overview names, was late
   for the old breaker in the full run. One that the overview names also reached it while it wasn't
   open.
8. Every note in a block is true of the full run, and every row that calls for one has it.
9. With `--from-zero`, adding a block's amount to the time of any event in it gives that event's time
   in the full run. Without it, no time is moved and no block has an amount.
10. Every disagreement belongs to exactly one split and is counted once in that split's `Only` lines,
    so that these add up to the summary's number.

## Other rules
- A trial still holds its place if the breaker reopens or closes before it replies. If it replies
  after the breaker has closed, and before it opens again, it's an ordinary result.
- The trials that close a breaker aren't put in its window.
- A cool-down that ends at the time of an event ends before that event. A timeline stops at the
  trace's last event.
- A trace is refused whole if a time in it is past what Go's `time.Duration` holds, which is about
  292 years.
- A trace's lines may end in LF, CR LF or CR, and a UTF-8 byte-order mark at its start is skipped.
- `--overview` with `--from-zero` is refused by those two names, even if `--disagreement` is given too.
- A made-up trace depends only on `--seed` and `--calls`, and not on the breakers' settings.
- Counts and durations have thousands commas. Times, and the numbers that name calls, splits and
  disagreements, don't. So a refusal reads `no disagreement 2000: the run has 1,500`.
