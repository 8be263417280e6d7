# Reviews

## 2027-01-07, at 9347d62
I ran the built program with real checkers. These turned up no bug:
- 300 random runs of edits, removals and `older` lines with `--finish-rechecks`, through one to three checkers that stream or crash, with and without `--share-by`. No verdict was for the wrong revision, no batch was over a limit, and each new listing's latest revision had one answer.
- Odd JSON, a 300 MB line, huge limits and times, a million rechecks, and timely piped into itself.
- A full disk, closed standard streams, one and two signals, a signal in a flood of input, `nohup`, and being suspended for longer than `--timeout`.
- Checkers that hang, load slowly, exit between batches or leave a daemon behind.

### Bugs
Both use this shell function:

    rows() { seq -f "{\"id\":\"$1%.0f\",\"revision\":1,\"text\":\"$3\"}" $2; }

**1. In a burst, listings go to a checker that's known to be too slow, though a busy one could easily be on time.**

    (sleep 1; rows warm 128; sleep 4; rows burst 129) |
      tmp/main 'demo/checker.py 50 1' 'demo/checker.py 3000 1' | grep -c 'burst.*late_ms'

- Right answer: 0. The `warm` listings time both checkers on a full batch, at about 0.12 s and 3.07 s, and the deadline is 2 s. NOTES.md says that a batch goes to the quickest idle checker "unless that would be late and a busy one could still be on time". The quick one alone gets through the burst in a third of a second.
- What it did: 64 were late, by about 1,070 ms. A burst of 200 also had 64 late. None were late in a burst of 128, or with the slow checker left out.

**2. With a high `--max-items`, so that only bytes limit a batch, a backlog takes minutes where seconds would do.**

    rows n 500000 $(printf 'x%.0s' {1..210}) > backlog
    time tmp/main --max-items 1000000 --max-bytes 65536 'demo/checker.py 0 0' < backlog > /dev/null

- Right answer: about the 5 s that it takes with `--max-items 300`. No batch reaches either item limit, since only about 260 listings fit.
- What it did: it took 59 s. Twice the listings take four times as long: 15 s for 250,000, and 259 s for a million. Every listing was answered.

### For the owner to decide
README.md or NOTES.md allows each of these, but each could hurt a user. I saw them all happen.

With `--finish-rechecks`:
1. **A crash before the input ends can drop a whole batch of rechecks, and the run still exits with 0.** I sent a timed checker 101 `older` listings and a new one, and ended the input 3 s later. The first `older` one crashed the checker, so 63 were put off and got no line. The summary said `38 done, 0 given up`. Should those be owed, or at least counted?
2. **A run that a signal stops looks like a finished one.** SIGTERM after 256 of 2,000 rechecks gave exit 0 and `0 given up`. Should the summary or the exit status show the rest?
3. **An `older` line for a known revision is ignored without a word.** So a listing that was checked earlier in the run isn't rechecked on request. And of two `older` lines with one revision, "oak" and then "ivory", the first was `allowed` and the second wasn't refused, as a new listing's would be.
4. **Good rechecks are given up on** (NOTES.md's second question). With one checker that always crashes beside one that costs 500 ms + 20 ms a listing, 1 of 200 was, and the run took 69 s instead of 6 s. With two that each exit after answering a batch, 48 of 640 were.
5. **Going again one by one is costly.** With a checker that exits after every fifth batch, 640 rechecks took 47 s, and 640 new listings 6 s.
6. **One late verdict idles the run for a minute** (NOTES.md's first question). A checker that takes 2.2 s to load is enough: one new listing and ten `older` ones took 62 s.

In any run:

7. **A quiet spell makes it forget that large batches are cheap.** With a checker of 800 ms + 1 ms a listing, a burst of 64 was on time after 3 lone listings. After 36, it went in batches of 2, 3 and 59, and the 59 were late.
8. **A recheck that hangs its checker makes the new listing beside it late,** by 4.7 s with `--timeout 5s`.
9. **A checker that takes over half of the deadline does no rechecks while the input is open,** and nothing says that they're piling up. One of 1.1 s did none of 50.
10. **A removal forgets the revision.** After revision 2 was prohibited and removed, a stale line for revision 1 came out `allowed`.
11. **A broken checker gets a good listing given up on** while the good checker restarts. If the only checker fails on every batch, the run crawls on: 8 listings took 53 s to go unchecked.
12. **Overload makes nearly everyone late.** At 180 lines a second, the demo checker had 4,269 of 4,941 late. With `--share-by`, an upload of 600 without a seller made a named seller 2.8 s late.
13. **Unread standard error stops the verdicts.** 3,000 refused lines were enough.
14. **Nothing survives a kill.** After SIGKILL, 372 of 500 listings had no line, so the sender has to track them.

## 2027-01-07, second review, at e74e168
I ran the built program where the first review hadn't. These turned up no bug:
- 16 random markets of 80 s, at up to 400 listings a second, with one to three checkers, uneven timings, rechecks and `--share-by`. Listings were only late at the start, or after a big upload.
- A million listings posted and then removed, and 300 checker restarts. Memory and open files didn't grow.
- 100 checkers, a terminal, a non-blocking socket, and the environment, signals and files that a checker inherits.
- Checkers that flood blank lines, stop themselves, close their output, ignore SIGTERM, or exit straight after a 3 MB answer.
- Negative and 64-bit revisions, escaped field names, and one listing that crashes or hangs every checker among 63 good ones.

### Bugs
These use `rows` from above. The code hasn't changed, so the first review's two bugs stand as well.

**1. After one slow batch, a quick checker is never used again in a quiet market, and every listing is late.**

    cold="sh -c 'echo ready; sleep 5; demo/checker.py 100 0 | sed -u 1d'"
    (sleep 1; for i in $(seq 50); do rows n$i- 1; sleep 3; done) |
      tmp/main "$cold" 'demo/checker.py 2500 0'

- Right answer: a few late at most. The `cold` checker takes 4 s over its first batch and 0.1 s from then on, and the other always misses the 2 s deadline. SPEC.md has timely learn the costs so as to be on time, and NOTES.md says that "a quick checker that stalls once is back to full batches within five". That line is about the cut for the timeout, but no owner would want a healthy checker idle for good while every deadline is missed.
- What it did: 50 of 50 were late. With the slow checker left out, 1 was. A stall in the middle of a run did the same: all 36 later listings went to the slow checker.

**2. With `2>&1` and a slow reader, timely writes its messages into the middle of verdicts.**

    for i in $(seq 30); do rows 123e4567-e89b-12d3-a456-$i- 500; sleep .1; echo bad; done |
      tmp/main 'demo/checker.py 0 0' 2>&1 |
      while read -r line; do echo "$line"; sleep .001; done | grep -c '.timely:'

- Right answer: 0. README.md says that standard error must be read, and sharing the pipe is a common way to do that. Messages may come between verdicts, but each verdict should be a whole line.
- What it did: 10 verdicts were cut in two, so that their reader couldn't parse them. The number varies from run to run, and I saw none with short ids. One line began:

      {"id":"123e4567-e89b-12d3-a456-2-389","revision":1,"verdict":"altimely: line 2004 is refused

**3. After SIGTERM, messages are dropped if the reader of standard error pauses.**

    (yes bad | head -3000; sleep 2) | timeout --foreground 1 tmp/main demo/checker.py 2>&1 |
      (sleep 10; grep -c 'is refused')

- Right answer: 3000. README.md and NOTES.md both say that no message is dropped, and these are the only record of which lines were refused.
- What it did: 798, with nothing to say that the rest were dropped. The summary said `refused lines: 3000`. With SIGUSR1 in place of SIGTERM, all 3,000 came out.

**4. A second signal counts as a checker's failure.** This one is small.

    echo '{"id":"a","revision":1,"event":"older"}' |
      tmp/main --finish-rechecks --timeout 2s 'demo/checker.py 9000' &
    sleep 5; kill $!; sleep .2; kill $!; wait

- Right answer: no line, and `0 given up`. The checker has only failed twice, and NOTES.md says that owed rechecks dropped at a signal "get no line and aren't counted". With `sleep 3`, that's what happens.
- What it did: it printed `unchecked`, with the reason `checkers keep failing on it`, and counted `1 given up`.

### For the owner to decide
README.md and NOTES.md rule out none of these, but each could hurt a user. I saw them all happen. The numbers go on from the first review's.

15. **While a checker is loading, one listing that crashes the others blocks the whole market.** With a second checker that took 25 s to load, the first was sent only that listing, 17 times. All 40 good listings behind it were late, by up to 27 s. Without the second checker, none were.
16. **One bad recheck ends the rechecks of good listings for the rest of the run.** With `--recheck-after 2s` and a new listing every 3 s, ten good ones shared all three of its crashes and went `unchecked`.
17. **Three quarters of a second without a checker ends the run.** That's how long five failed starts take, so a brief outage during a restart is enough. A checker that says `ready`, and exits after 0.8 s with nothing to do, also gets `no checker would start`, which neither file mentions.
18. **A listing that keeps being edited gets no verdict, and no miss is counted.** Edits every 0.2 s, with a checker of 0.3 s, kept one from any verdict for 30 s. The summary said `0 of 1` missed.
19. **Each recheck that's too large to share a batch costs a whole batch its rechecks.** Behind 30 of those, ten small ones waited while 30 batches went with a single listing each.
20. **A start into a busy market misses deadlines while it learns.** At 50 a second, a checker of 800 ms + 1 ms a listing got a second batch of 2, with about 40 waiting, and 21 were late. At 269 a second, three checkers of 500 ms had 741 late in the first 10 s. Either also pauses the rechecks for a minute.
