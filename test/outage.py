# outage.py RATE SECONDS SEED writes the log of a service that's slow for a second, then fails
# every call at once for that many seconds, and then recovers.
import random, sys

rate, seconds, seed = map(int, sys.argv[1:])
r, events = random.Random(seed), []
for call in range(rate * (seconds + 20)):
    at = call * 1000 // rate
    if 9000 <= at < 10000: took, reply = r.randint(1500, 5000), "ok"
    elif 10000 <= at < 10000 + seconds * 1000: took, reply = r.randint(1, 5), "fail"
    else: took, reply = r.randint(10, 150), "ok"
    events += [(at, "start", call), (at + took, reply, call)]
for event in sorted(events, key=lambda e: e[0]): print(*event)
