#!/usr/bin/env python3
"""Prints random listings and edits as they happen: market.py [PER_SECOND [SECONDS]]"""
import json
import random
import sys
import time

GOODS = ["Oak chair", "Brass lamp", "Wool coat", "Tin robot", "Road bike", "Ivory comb"]

per_second = float(sys.argv[1]) if len(sys.argv) > 1 else 20
end = time.monotonic() + (float(sys.argv[2]) if len(sys.argv) > 2 else 10)

revisions = []
next_time = time.monotonic()
while next_time < end:
    time.sleep(max(next_time - time.monotonic(), 0))
    if revisions and random.random() < 0.1:
        number = random.randrange(max(len(revisions) - 20, 0), len(revisions))
    else:
        number = len(revisions)
        revisions.append(0)
    revisions[number] += 1
    listing = {"id": f"item{number}", "revision": revisions[number], "text": random.choice(GOODS)}
    print(json.dumps(listing), flush=True)
    next_time += random.expovariate(per_second)
