# Reviews

## 2027-01-07, at 0a10d54
One bug, which is about time. I found no wrong answer.

### What I tried
- A release build against a model of my own, on 1,500 traces with ties, calls that never reply, tiny
  and huge settings, and times from 0 ms up to the limit. The timelines' states, the summary, the
  overview, the exit code and every reduced trace agreed with it, with and without `--from-zero` and
  `--disagreement N`. Each reduced trace kept rules 5, 6 and 9, and had nothing to spare.
- The edges of the options, and options that clash. A trace that's empty, cut short, doubled, in CR LF
  or UTF-16, or behind a link or a pipe. The program piped into itself, and a full or closed output.
- Logs of up to 360,000 calls, at 10 to 5,000 calls a second, and 100,000 made-up calls at six
  settings.

### Bug: one disagreement in 20 seconds of a busy log takes over six minutes
Save this as busy.py. It writes the log of a service that slows down at 10 s and is down from 11 s to
14 s, and again every 30 s.

    import random, sys
    rate, seconds, lost = map(float, sys.argv[1:])
    r, events = random.Random(1), []
    for call in range(int(rate * seconds)):
        at = int(call * 1000 / rate)
        second = at // 1000 % 30
        slow, fail = (.8, .2) if second == 10 else (.1, .9) if 11 <= second < 14 else (.02, .01)
        took = r.randint(1500, 5000) if r.random() < slow else r.randint(10, 150)
        events.append((at, "start", call))
        if r.random() >= lost:
            events.append((at + took, "fail" if r.random() < fail else "ok", call))
    for event in sorted(events, key=lambda e: e[0]): print(*event)

Then, at the default settings:

    python3 busy.py 2000 20 0 > busy.log
    out/breaker-double replay busy.log --disagreement 1

**Right answer:** that block, within seconds. The log has 40,000 calls and one outage. README.md says
that even the last disagreement of 100,000 made-up calls takes a few seconds, and this log's
`--overview` takes 0.8 s.

**What it did:** printed nothing for 391 s, and then a correct trace of 11 events. The full report took
425 s to print its first disagreement. Both were timed beside one other run, on four cores. The same
20 seconds take 6 s at 500 calls a second, and 19 s at 1,000.

### For the owner to decide
README.md or NOTES.md names each of these, so none is counted as a bug. Each could hurt a user.

1. **A reduced trace can blame a reply that did nothing in the full run.** In `run --seed 16`,
   disagreement 8 shows `6900 fail 46` reopening the old breaker. In the full run that breaker was open
   from 6305 to 7305 ms, and ignored the reply. Call 63 had opened it, and isn't in the block. Over
   seeds 1 to 60, 40 of 803 blocks show the old breaker changing state on a late reply that it really
   ignored. Someone who pastes one into a bug report names the wrong cause. Should rule 6 also ask that
   the reply was heeded, as rule 8 does?
2. **Calls that never reply can leave both breakers half-open for good, with no warning.** With
   `busy.py 100 3600 .01`, an hour in which 1 call in 100 has no reply, both refuse every call for over
   half an hour, so none of that time can show a disagreement. A log that's missing some replies could
   pass for agreement. Should a trial time out, or the report say that this happened?
3. **With `--from-zero`, a block's columns can differ from its own replay.** Add 1799251200037 to the
   times of `trace --seed 17`, and replay it with `--buckets 1 --bucket-ms 1000 --from-zero`.
   Disagreement 16 shows the new breaker opening at `4780 fail 66`, but replaying the block opens it at
   `4714 fail 65`. Over seeds 1 to 60, moved likewise, that's 0 of 774 blocks at the default settings,
   and 11 of 681 with `--buckets 2 --bucket-ms 1000`. This is the second question in NOTES.md.
4. **With `--from-zero` and a coarse window, many blocks don't start at 0 ms.** On those same logs it's
   9 of 774 at the default settings, but 200 of 561 with `--buckets 1 --bucket-ms 1000`. That's more than
   the "few" of README.md, and the ticket asks for all. Their amounts are right. This is the first
   question in NOTES.md.

## 2027-01-07, at 9912aae
A second look at the same code. One more bug, also about time. I found no wrong answer.

### What I tried
- Quiet logs with one outage of up to ten minutes. The outages above last only seconds.
- What the 803 blocks of seeds 1 to 60 say about their *other* calls, against a model of my own.
- Call numbers that are huge, descending or far apart, and a log of 5,000,000 calls, whose overview
  took 59 s and 0.9 GB. 200,000 calls outstanding at once, or all in one millisecond. Odd spaces,
  digits and line ends, and a comment of 100 MB.
- Pausing, interrupting or killing it while busy, killing a Go process, and overwriting its input.
  None left a process behind, or passed for a finished report. Its memory stays flat while it reduces.
- Starting it through a link, without its Go files, with closed streams, on one core, and eight at once.

### Bug: a quiet log of 1,400 calls with a two-minute outage takes over eight minutes
Save this as outage.py. It writes the log of a service that's slow for a second, then fails every call
at once for as many seconds as you ask, and then recovers.

    import random, sys
    rate, seconds, seed = map(int, sys.argv[1:])
    r, events = random.Random(seed), []
    for call in range(rate * (seconds + 20)):
        at = call * 1000 // rate
        if 9000 <= at < 10000: took, reply = r.randint(1500, 5000), "ok"
        elif 10000 <= at < 10000 + seconds * 1000: took, reply = r.randint(1, 5), "fail"
        else: took, reply = r.randint(10, 150), "ok"
        events += [(at, "start", call), (at + took, reply, call)]
    for event in sorted(events, key=lambda e: e[0]): print(*event)

Then, at the default settings, and just 10 calls a second:

    python3 outage.py 10 120 1 > short.log    # 1,400 calls, and 214 disagreements
    out/breaker-double replay short.log
    python3 outage.py 10 600 1 > long.log     # 6,200 calls, and 1,094 disagreements
    out/breaker-double replay long.log --disagreement 1094

**Right answer:** each within seconds. README.md gives about 8 seconds for the full report of 1,000
made-up calls, and a few seconds for the last disagreement of 100,000. It warns only that other
*settings* are slower. A slow success just before an outage is the case that the program is for.

**What it did:** the first took 510 s. The second printed nothing for 190 s, and then a trace of 27
events. `--disagreement 1000` took 189 s too, and its trace has 2,015 events. The traces are correct.
These are times of a release build, running alone.

| Outage | Calls | Full report | Last disagreement alone |
|-|-|-|-|
| 30 s | 500 | 10 s | 0.8 s |
| 60 s | 800 | 70 s | 2.4 s |
| 120 s | 1,400 | 510 s | 10 s |
| 300 s | 3,200 | not run | 51 s |
| 600 s | 6,200 | not run | 190 s |

At that rate, the full report of long.log would take over half a day, while its overview takes 0.1 s.
That shows one split that lasts the whole outage. So do 7 of 80 such logs, over seeds 1 to 20 at 5, 10,
20 and 50 calls a second. Try a cure for the busy log above on these too, since they aren't busy.

### For the owner to decide
README.md says that a block's columns tell only of the reduced trace, so neither is counted as a bug.
Both could put a wrong story in a bug report, and neither is about late replies, as item 1 above is.

1. **A block can blame a trial that never replied, when the call did reply.** In `run --seed 46`,
   disagreement 8, the new breaker refuses call 91 because its trials, 43 and 45, are still unanswered
   after five seconds. In the full run neither was a trial, and they had replied at 7693 and 5044 ms.
   Calls 89 and 90 held the places, and aren't in the block. Of the 229 blocks that end in a refusal
   while half-open, 75 have a place held by a call that had really replied. Should a block mark a reply
   that it leaves out, or keep it?
2. **A block can show a disagreement that never happened, or show one backward.** In `run --seed 22`,
   disagreement 7 has the old breaker refusing call 50 and the new one admitting it. Disagreement 1 of
   the same report says the opposite, and is right. 15 of the 803 blocks reverse one like that, and 251
   show the breakers parting over a call that they really agreed about. Should a block mark the rows
   that differ from the full run?
