# Reviews

## 2027-01-07, at 0a10d54
One bug, which is about time. I found no wrong answer.

### What I tried
- A release build against a model of my own, on 1,500 traces with ties, calls that never reply, tiny
  and huge settings, and times from 0 ms up to the limit. The timelines' states, the summary, the
  overview, the exit code and every reduced trace agreed with it, with and without `--from-zero` and
  `--disagreement N`. Each reduced trace kept rules 5, 6 and 9, and had nothing to spare.
- The edges of the options, and options that clash. A trace that's empty, cut short, doubled, in CR LF
  or UTF-16, or behind a link or a pipe. The program piped into itself, and a full or closed output.
- Logs of up to 360,000 calls, at 10 to 5,000 calls a second, and 100,000 made-up calls at six
  settings.

### Bug: one disagreement in 20 seconds of a busy log takes over six minutes
Save this as busy.py. It writes the log of a service that slows down at 10 s and is down from 11 s to
14 s, and again every 30 s.

    import random, sys
    rate, seconds, lost = map(float, sys.argv[1:])
    r, events = random.Random(1), []
    for call in range(int(rate * seconds)):
        at = int(call * 1000 / rate)
        second = at // 1000 % 30
        slow, fail = (.8, .2) if second == 10 else (.1, .9) if 11 <= second < 14 else (.02, .01)
        took = r.randint(1500, 5000) if r.random() < slow else r.randint(10, 150)
        events.append((at, "start", call))
        if r.random() >= lost:
            events.append((at + took, "fail" if r.random() < fail else "ok", call))
    for event in sorted(events, key=lambda e: e[0]): print(*event)

Then, at the default settings:

    python3 busy.py 2000 20 0 > busy.log
    out/breaker-double replay busy.log --disagreement 1

**Right answer:** that block, within seconds. The log has 40,000 calls and one outage. README.md says
that even the last disagreement of 100,000 made-up calls takes a few seconds, and this log's
`--overview` takes 0.8 s.

**What it did:** printed nothing for 391 s, and then a correct trace of 11 events. The full report took
425 s to print its first disagreement. Both were timed beside one other run, on four cores. The same
20 seconds take 6 s at 500 calls a second, and 19 s at 1,000.

### For the owner to decide
README.md or NOTES.md names each of these, so none is counted as a bug. Each could hurt a user.

1. **A reduced trace can blame a reply that did nothing in the full run.** In `run --seed 16`,
   disagreement 8 shows `6900 fail 46` reopening the old breaker. In the full run that breaker was open
   from 6305 to 7305 ms, and ignored the reply. Call 63 had opened it, and isn't in the block. Over
   seeds 1 to 60, 40 of 803 blocks show the old breaker changing state on a late reply that it really
   ignored. Someone who pastes one into a bug report names the wrong cause. Should rule 6 also ask that
   the reply was heeded, as rule 8 does?
2. **Calls that never reply can leave both breakers half-open for good, with no warning.** With
   `busy.py 100 3600 .01`, an hour in which 1 call in 100 has no reply, both refuse every call for over
   half an hour, so none of that time can show a disagreement. A log that's missing some replies could
   pass for agreement. Should a trial time out, or the report say that this happened?
3. **With `--from-zero`, a block's columns can differ from its own replay.** Add 1799251200037 to the
   times of `trace --seed 17`, and replay it with `--buckets 1 --bucket-ms 1000 --from-zero`.
   Disagreement 16 shows the new breaker opening at `4780 fail 66`, but replaying the block opens it at
   `4714 fail 65`. Over seeds 1 to 60, moved likewise, that's 0 of 774 blocks at the default settings,
   and 11 of 681 with `--buckets 2 --bucket-ms 1000`. This is the second question in NOTES.md.
4. **With `--from-zero` and a coarse window, many blocks don't start at 0 ms.** On those same logs it's
   9 of 774 at the default settings, but 200 of 561 with `--buckets 1 --bucket-ms 1000`. That's more than
   the "few" of README.md, and the ticket asks for all. Their amounts are right. This is the first
   question in NOTES.md.
