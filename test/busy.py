# busy.py RATE SECONDS SEED writes the log of a service that slows down at 10 s and is down from
# 11 s to 14 s, and again every 30 s.
import random, sys

rate, seconds, seed = map(int, sys.argv[1:])
r, events = random.Random(seed), []
for call in range(rate * seconds):
    at = call * 1000 // rate
    second = at // 1000 % 30
    slow, fail = (.8, .2) if second == 10 else (.1, .9) if 11 <= second < 14 else (.02, .01)
    took = r.randint(1500, 5000) if r.random() < slow else r.randint(10, 150)
    # This draw once chose whether a reply was lost. Dropping it would change every seed's log, and
    # incidents.sh and the times in README.md rely on these very logs.
    r.random()
    events += [(at, "start", call), (at + took, "fail" if r.random() < fail else "ok", call)]
for event in sorted(events, key=lambda e: e[0]): print(*event)
