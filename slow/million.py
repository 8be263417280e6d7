#!/usr/bin/env python3
"""A backlog of a million listings takes at most twice as long with --share-by as without."""
import os
import random
import shlex
import subprocess
import sys

COUNT = 1_000_000
DEMO = os.path.join(os.path.dirname(__file__), "..", "demo", "checker.py")
CHECKER = shlex.join([sys.executable, DEMO, "0", "0"])


def backlog(sellers):
    line = '{"id":"n%d","revision":1,"seller":"s%d"}\n'
    return "".join(line % (n, random.randrange(sellers)) for n in range(COUNT)).encode()


def processor_time():
    """This depends less than the clock does on what else the machine is doing."""
    return os.times().children_user + os.times().children_system


def seconds_for(listings, *options):
    before = processor_time()
    run = subprocess.run([os.environ["PROGRAM"], *options, CHECKER], input=listings,
                         capture_output=True, check=True, timeout=300)
    verdicts = run.stdout.splitlines()
    assert len(verdicts) == len({line.partition(b",")[0] for line in verdicts}) == COUNT
    if options:
        summary = [line.split() for line in run.stderr.splitlines()]
        assert sum(int(words[-1]) for words in summary[4:]) == int(summary[0][2])
    return processor_time() - before


random.seed(1)
plain = seconds_for(backlog(100_000))
for sellers in [1, 100_000]:
    shared = seconds_for(backlog(sellers), "--share-by", "seller")
    assert shared <= 2 * plain, f"{sellers} sellers took {shared:.1f} s, against {plain:.1f} s"
