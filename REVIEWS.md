# Reviews

## 2027-01-07, at 9347d62
I ran the built program with real checkers. These turned up no bug:
- 300 random runs of edits, removals and `older` lines with `--finish-rechecks`, through one to three checkers that stream or crash, with and without `--share-by`. No verdict was for the wrong revision, no batch was over a limit, and each new listing's latest revision had one answer.
- Odd JSON, a 300 MB line, huge limits and times, a million rechecks, and timely piped into itself.
- A full disk, closed standard streams, one and two signals, a signal in a flood of input, `nohup`, and being suspended for longer than `--timeout`.
- Checkers that hang, load slowly, exit between batches or leave a daemon behind.

### Bugs
Both use this shell function:

    rows() { seq -f "{\"id\":\"$1%.0f\",\"revision\":1,\"text\":\"$3\"}" $2; }

**1. In a burst, listings go to a checker that's known to be too slow, though a busy one could easily be on time.**

    (sleep 1; rows warm 128; sleep 4; rows burst 129) |
      tmp/main 'demo/checker.py 50 1' 'demo/checker.py 3000 1' | grep -c 'burst.*late_ms'

- Right answer: 0. The `warm` listings time both checkers on a full batch, at about 0.12 s and 3.07 s, and the deadline is 2 s. NOTES.md says that a batch goes to the quickest idle checker "unless that would be late and a busy one could still be on time". The quick one alone gets through the burst in a third of a second.
- What it did: 64 were late, by about 1,070 ms. A burst of 200 also had 64 late. None were late in a burst of 128, or with the slow checker left out.

**2. With a high `--max-items`, so that only bytes limit a batch, a backlog takes minutes where seconds would do.**

    rows n 500000 $(printf 'x%.0s' {1..210}) > backlog
    time tmp/main --max-items 1000000 --max-bytes 65536 'demo/checker.py 0 0' < backlog > /dev/null

- Right answer: about the 5 s that it takes with `--max-items 300`. No batch reaches either item limit, since only about 260 listings fit.
- What it did: it took 59 s. Twice the listings take four times as long: 15 s for 250,000, and 259 s for a million. Every listing was answered.

### For the owner to decide
README.md or NOTES.md allows each of these, but each could hurt a user. I saw them all happen.

With `--finish-rechecks`:
1. **A crash before the input ends can drop a whole batch of rechecks, and the run still exits with 0.** I sent a timed checker 101 `older` listings and a new one, and ended the input 3 s later. The first `older` one crashed the checker, so 63 were put off and got no line. The summary said `38 done, 0 given up`. Should those be owed, or at least counted?
2. **A run that a signal stops looks like a finished one.** SIGTERM after 256 of 2,000 rechecks gave exit 0 and `0 given up`. Should the summary or the exit status show the rest?
3. **An `older` line for a known revision is ignored without a word.** So a listing that was checked earlier in the run isn't rechecked on request. And of two `older` lines with one revision, "oak" and then "ivory", the first was `allowed` and the second wasn't refused, as a new listing's would be.
4. **Good rechecks are given up on** (NOTES.md's second question). With one checker that always crashes beside one that costs 500 ms + 20 ms a listing, 1 of 200 was, and the run took 69 s instead of 6 s. With two that each exit after answering a batch, 48 of 640 were.
5. **Going again one by one is costly.** With a checker that exits after every fifth batch, 640 rechecks took 47 s, and 640 new listings 6 s.
6. **One late verdict idles the run for a minute** (NOTES.md's first question). A checker that takes 2.2 s to load is enough: one new listing and ten `older` ones took 62 s.

In any run:

7. **A quiet spell makes it forget that large batches are cheap.** With a checker of 800 ms + 1 ms a listing, a burst of 64 was on time after 3 lone listings. After 36, it went in batches of 2, 3 and 59, and the 59 were late.
8. **A recheck that hangs its checker makes the new listing beside it late,** by 4.7 s with `--timeout 5s`.
9. **A checker that takes over half of the deadline does no rechecks while the input is open,** and nothing says that they're piling up. One of 1.1 s did none of 50.
10. **A removal forgets the revision.** After revision 2 was prohibited and removed, a stale line for revision 1 came out `allowed`.
11. **A broken checker gets a good listing given up on** while the good checker restarts. If the only checker fails on every batch, the run crawls on: 8 listings took 53 s to go unchecked.
12. **Overload makes nearly everyone late.** At 180 lines a second, the demo checker had 4,269 of 4,941 late. With `--share-by`, an upload of 600 without a seller made a named seller 2.8 s late.
13. **Unread standard error stops the verdicts.** 3,000 refused lines were enough.
14. **Nothing survives a kill.** After SIGKILL, 372 of 500 listings had no line, so the sender has to track them.
