# Notes

## Rules that must always hold
1. A verdict is only ever given for the exact revision that the checker saw.
2. Once I've edited my listing, the revision that was still waiting is never sent, and the edit is checked in its place.
3. No batch has more listings or more bytes than the limits allow.
4. Rechecks never join a batch when the estimate says that they'd make a new listing late.
5. My listing is never held back for company past the time when the estimate says that it has to go.
6. My listing is never lost: its latest revision gets one answer, even if a checker crashes or hangs, and it's never called allowed unless a checker said so.
7. The summary owns up to every missed deadline.
8. A broken checker never gets my listing given up on while another is still loading for the first time.
9. Once a seller's verdict has been late, rechecks stand aside for 30 deadlines.
10. A checker isn't sent several listings that it's expected to be killed over.
11. With `--share-by`, while my listing waits to be sent for the first time, no other seller gets two turns before I get one.
12. With `--finish-rechecks`, every recheck that's due when the input ends gets an answer before the run ends, unless a signal stops it or it exits with 3.
13. My recheck is never given up on for a failed batch that held another recheck.
14. None of the dispatcher's messages cuts a verdict in two, up to the length that README.md gives for a pipe.

## Other rules that a user would notice
A *sound* checker is one that's running and hasn't failed since it last finished a batch. A *retry* is a new listing that has to go again because its checker failed. An *owed* recheck is one that `--finish-rechecks` has to finish.

### Lines of input
- Blank lines are ignored. A line that a signal cuts short is refused. So is one whose id has half a surrogate pair. Other fields may have one, unless the id has U+FFFD.
- An earlier revision, or the same line again, is ignored unless it repeats an unchecked listing. The same revision with other contents is refused.
- An `older` line for a known listing is an edit if its revision is later. If it repeats an unchecked listing's line, that's due for a recheck again. Otherwise it's ignored.
- A removal is ignored if a later revision is known. After one, any revision of that id counts as new.
- An edit takes over the place of a revision that was still waiting, even a retry. If none was waiting, it gets a full deadline of its own.

### Estimates
- The estimate is a line through a checker's last 32 batches, plus the worst overrun among them. Beyond the sizes that it has measured, it assumes that a smaller batch saves nothing and a larger one takes longer in proportion.
- To learn more, timely tries one listing more than the largest of those batches, on the line's word. It does that if new listings would otherwise be late, and for rechecks, where it only relaxes the limit of half of the deadline. If the checker proves slower than that, the trial may cost a deadline, and isn't repeated for 32 batches.

### When a batch goes, and how large it is
- A wait for company ends early by a tenth of the deadline and by the usual gap between listings, so nobody waits in a quiet market. There's no wait if the fixed cost is under a tenth of the batch's time, or if rechecks fill the batch.
- Listings keep their order even once they're late, so under lasting overload nearly all are late and none is dropped.
- A batch is cut short if that gets more of the next two batches' listings out on time, whoever's they are, but not while one of the last 32 took over three quarters of the timeout, and twice as long as any other.
- A batch that's cut to suit `--timeout` counts as full, and the listings left over keep their places. The cut has an estimate of its own, made in the same way from the batches since the checker was last killed over several listings. It leaves out the slowest, if that took half as long again as the others allow for, so a quick checker that stalls once is back to full batches within five. Waits and rechecks still allow for the stall.
- The cut lets one listing more be tried, unless the last known cost of a listing says that would be fatal. If only one size has ever been measured, that trial can get the checker killed. It's then not repeated for 32 batches, and for twice as long after each further kill.
- After a timed checker is killed over several listings, its next batch has half as many at most. The one after has one fewer still, if one more might be fatal. If it's killed over such a size again, and not in a trial, its batches stay halved for 32 batches or more.

### Which checker gets it
- Among idle checkers, one that hasn't been timed goes before the quickest. It gets its batch at once and uncut, and no rechecks join new listings in it. But a checker that isn't sound is passed over for an idle one that is, if that could be on time for the first listing, or the batch has only rechecks.
- If the whole queue fits in one of an idle checker's batches, and that would make a listing late, all of it waits for a busy checker that could get it out on time. For a longer queue, the busy checker is allowed its worst recent overrun in every batch, so one hiccup can still send a batch to a slow checker.
- When the checker that has been idle longest is tried, it keeps its old estimate unless it finishes that batch, which is still cut to suit `--timeout`. It isn't tried for a retry, or while an idle checker hasn't been timed. A checker is idle from its last answer, or from when it said `ready`. A busy one that hasn't been timed isn't expected to be on time.

### With `--share-by`
- Sellers with new listings waiting stand in one line for all checkers, and join it at the back. Each place in a batch goes to the seller at the front, for their earliest deadline, or the listing read first on a tie. They then go to the back, or leave if they have no more waiting. If that listing doesn't fit, the batch ends, and they stay at the front.
- Retries go ahead of the line, in the order in which they first went. Rechecks use no turn.
- An edit that names another seller moves a waiting listing among theirs, by its deadline, even if it was a retry. A seller who's left with nothing waiting leaves the line. A nameless listing whose edit is nameless too keeps its place.
- A seller's number goes by its value, so `7.0` and `7e0` are `"7"` too, but one of over 21 digits has to be written in plain digits, or it's nameless. The empty text is a name. If a line repeats the field, the last one counts. Half a surrogate pair in a name reads as U+FFFD.
- A miss belongs to the seller of the revision that missed. If a waiting listing is moved after its deadline, that's the new seller. If it's removed, or edited during its check, that's the old one, whatever the later line says.

### Rechecks
- Rechecks go longest due first, and every one is reported, whether or not its verdict has changed. An unchecked listing isn't rechecked.
- One that's too large for the spare room goes to the back of those that are due, or of those that are owed, if it's owed. So a listing that's too large to share a batch is only rechecked once it's owed.
- Rechecks that join new listings leave a twentieth of the deadline and a tenth of the timeout in hand, and aren't expected to take a batch past half of the deadline, to leave time for a listing that's about to arrive. So a checker that's slower than that does none of those.
- A verdict that's withheld doesn't pause the rechecks. Those that were sent before a pause are reported as usual.
- A recheck that's with a checker when the input ends is owed too. Input that can't be read counts as having ended.

### Failures
- **Retries.** The new listings that a failed checker left unanswered go again in halves. A failure only counts against one if it was the only listing left unanswered. While a sound checker is running, retries wait for such a checker, and the listings behind them go to any idle one. Otherwise the retries go first.
- **Failed rechecks.** Once a checker has failed on a recheck, even in a failure that doesn't count, it's the only recheck in its batch until it gets an answer. A batch that already has rechecks ends before it. The failure of a batch that it shared is one of its three, and a verdict clears them.
  - If it wasn't owed, it's put off by up to `--recheck-after`, and may then join new listings.
  - If it was owed, it keeps its place, and goes again by itself once every new listing has its answer. No recheck behind it joins new listings meanwhile.
  - While a sound checker is running, only such a checker is sent a failed recheck by itself. One that isn't sound keeps taking the other owed rechecks, one to a batch, until it finishes a batch, however often it fails.
- A failed checker restarts after 50 ms, doubling up to 2 s. A start has failed if the checker ends before it says `ready`, or within a second after that without having had a batch.
- The run carries on if checkers say `ready`, and then fail on every batch. Each listing goes unchecked after its three failures, about 6 s apart.
- An answer's line may be up to 1 MiB longer than `--max-bytes`.

### The summary, and the end of a run
- A verdict is on time when its checker answers, even if it's then lost with the output. Verdicts that nobody is reading yet wait in memory.
- If the verdicts can't be written, the listings that were still waiting count as unchecked.
- The summary at SIGUSR1 counts a listing that's overdue and still waiting as late.
- Owed rechecks that are dropped because the run can't carry on get no line and aren't counted.
- When the work is done, a checker's input is closed, and it has 2 s to exit. Whatever it started ends with it.
