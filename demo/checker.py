#!/usr/bin/env python3
"""A stand-in for a prohibited-item checker: checker.py [FIXED_MS [PER_ITEM_MS]]"""
import json
import sys
import time

BANNED = ["ivory", "fireworks", "passport"]

fixed_ms = float(sys.argv[1]) if len(sys.argv) > 1 else 200
per_item_ms = float(sys.argv[2]) if len(sys.argv) > 2 else 5


def judge(listing):
    answer = {"id": listing["id"], "revision": listing["revision"], "verdict": "allowed"}
    for word in BANNED:
        if word in listing.get("text", "").lower():
            answer.update(verdict="prohibited", reason=word)
    return answer


print("ready", flush=True)
batch = []
for line in sys.stdin.buffer:
    if line != b"\n":
        batch.append(json.loads(line))
        continue
    time.sleep((fixed_ms + per_item_ms * len(batch)) / 1000)
    print("\n".join(json.dumps(judge(listing)) for listing in batch), flush=True)
    batch = []
