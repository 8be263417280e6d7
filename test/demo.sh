#!/bin/sh
# Runs the built program with the demo checker, over real pipes.
set -eu
checker="python3 '$(dirname "$0")/../demo/checker.py' 20 1"

"$PROGRAM" --deadline 1m "$checker" > out 2> err <<'END'
{"id":"chair","revision":1,"text":"Oak chair"}
{"id":"comb","revision":1,"text":"Old comb"}
{"id":"comb","revision":2,"text":"Old ivory comb"}
END

diff - out <<'END'
{"id":"chair","revision":1,"verdict":"allowed"}
{"id":"comb","revision":2,"verdict":"prohibited","reason":"ivory"}
END
grep -qx 'missed deadlines: 0 of 2 (0 late, 0 unchecked)' err
