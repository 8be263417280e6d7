# Notes

## Open questions
- Should the failure of a batch that a recheck shared with others still be one of its three? The ticket says that it's given up on as now, so it is. The other two are in batches with no other recheck, which keeps rule 13.
- Should a checker that fails on every batch stop being given owed rechecks? The ticket lets it take one at a time, so it spoils one about every 2 s, and each then needs a batch of its own. Beside a good checker that takes 2 s or more over one listing, nearly all the rechecks then go singly.

## Rules that must always hold
1. A verdict is only ever given for the exact revision that the checker saw.
2. Once I've edited my listing, the revision that was still waiting is never sent, and the edit is checked in its place.
3. No batch has more listings or more bytes than the limits allow.
4. Rechecks never join a batch when the estimate says that they'd make a new listing late.
5. My listing is never held back for company past the time when the estimate says that it has to go.
6. My listing is never lost: its latest revision gets one answer, even if a checker crashes or hangs, and it's never called allowed unless a checker said so.
7. The summary owns up to every missed deadline.
8. A broken checker never gets my listing given up on while another is still loading for the first time.
9. Once a seller's verdict has been late, rechecks stand aside for 30 deadlines.
10. A checker isn't sent several listings that it's expected to be killed over.
11. With `--share-by`, while my listing waits to be sent for the first time, no other seller gets two turns before I get one.
12. With `--finish-rechecks`, every recheck that's due when the input ends gets an answer before the run ends, unless a signal stops it or it exits with 3.
13. My recheck is never given up on for a failed batch that held another recheck.
14. None of the dispatcher's messages cuts a verdict in two. README.md gives the longest line that a pipe keeps whole.

## Other rules that a user would notice
- The estimate is a line through a checker's last 32 batches, plus the worst overrun among them. Beyond the sizes that it has measured, it assumes that a smaller batch saves nothing and a larger one takes longer in proportion.
- To learn more, it tries one listing more than the largest of those batches, on the line's word. It does that if new listings would otherwise be late, and for rechecks, where it only relaxes the limit of half of the deadline. If the checker proves slower than that, the trial may cost a deadline, and isn't repeated for 32 batches.
- A batch that's cut to suit `--timeout` is full, and the listings left over keep their places. The cut has an estimate of its own, made in the same way from the batches since the checker was last killed over several listings. It leaves out the slowest, if that took half as long again as the others allow for, so a quick checker that stalls once is back to full batches within five. Waits and rechecks still allow for the stall.
- The cut lets one listing more be tried, unless the last known cost of a listing says that would be fatal. If only one size has ever been measured, that trial can get the checker killed. It's then not repeated for 32 batches, and for twice as long after each further kill.
- After a timed checker is killed over several listings, its next batch has half as many at most. The one after has one fewer still, if one more might be fatal. If it's killed over such a size again, and not in a trial, its batches stay halved for 32 batches or more.
- A checker that hasn't been timed gets the next batch at once, uncut and with no rechecks. Otherwise the choice is as README.md says. One that has failed since its last finished batch is passed over, if another is idle and could be on time for the first listing.
- If the whole queue fits in one of an idle checker's batches, and that would make a listing late, it waits for a busy checker that could get it all out on time. The idle one isn't given a part of it.
- Whether a busy checker could get a long queue out on time allows for its worst recent overrun in every batch. So one hiccup can still send a batch to a slow checker.
- When the checker that has been idle longest is tried, as README.md says, it keeps its old estimate unless it finishes that batch. A checker is idle from its last answer, or from when it said `ready`. A busy one that hasn't been timed isn't expected to be on time.
- A wait for company ends early by a tenth of the deadline and by the usual gap between listings, so nobody waits in a quiet market. There's no wait if the fixed cost is under a tenth of the batch's time, or if rechecks fill the batch.
- Without `--share-by`, new listings go in the order of their deadlines, even once they're late, so under lasting overload nearly all are late and none is dropped.
- A batch is cut short if that gets more of the next two batches' listings out on time, whoever's they are, but not while one of the last 32 took over three quarters of the timeout, and twice as long as any other.
- With `--share-by`, sellers with new listings waiting stand in one line for all checkers, and join it at the back. Each place in a batch goes to the seller at the front, for their earliest deadline, or the listing read first on a tie. They then go to the back, or leave if they have no more waiting. If that listing doesn't fit, the batch ends, and they stay at the front.
- Retries go ahead of the line, in the order in which they first went, and the turns go on while they wait for a sound checker. An edit of a waiting retry keeps its place, unless it names another seller. Rechecks use no turn.
- An edit that names another seller moves a waiting listing among theirs, by its deadline. A seller who's left with nothing waiting leaves the line. A nameless listing whose edit is nameless too keeps its place.
- A seller's number goes by its value, so `7.0` and `7e0` are `"7"` too, but one of over 21 digits has to be written in plain digits, or it's nameless. The empty text is a name. If a line repeats the field, the last one counts. Half a surrogate pair in a name reads as U+FFFD.
- A miss belongs to the seller of the revision that missed. If a waiting listing is moved after its deadline, that's the new seller. If it's removed, or edited during its check, that's the old one, whatever the later line says.
- Rechecks only get batches of their own from `--finish-rechecks`. Until then they pile up while the market is silent, and a listing that's too large to share a batch isn't rechecked.
- Rechecks that join new listings leave a twentieth of the deadline and a tenth of the timeout in hand, and aren't expected to take a batch past half of the deadline, to leave time for a listing that's about to arrive. So a checker that's slower than that does none of those.
- Each late verdict begins the pause in the rechecks afresh. An `unchecked` answer doesn't begin one, and nor does a verdict that's withheld. Rechecks that are due keep their order, and those already sent are reported as usual.
- Rechecks go longest due first, and every one is reported, whether or not its verdict has changed. One that's too large for the spare room goes to the back. Without `--finish-rechecks`, those still due when the input ends are dropped.
- With `--finish-rechecks`, the run owes an answer for each recheck that's due, or with a checker, when the input ends or can't be read. One that an earlier failure put off until after then isn't owed. An owed one that's too large for the spare room goes to the back of those that are owed.
- A batch of only rechecks is cut to suit `--timeout`, like any other. It goes to an idle checker that hasn't just failed, if there's one: first to one that hasn't been timed, and otherwise to the quickest.
- While a checker that hasn't just failed is running, a failed recheck waits for such a checker before it gets a batch of its own. Meanwhile one that has just failed takes the other owed rechecks, one to a batch, until it finishes a batch.
- A recheck that a checker fails on while it's owed also waits until every new listing has its answer, and no other recheck joins a batch meanwhile. The failure of the batch that it shared is one of its three.
- Owed rechecks that are dropped at a signal, or because the run can't carry on, get no line and aren't counted.
- A verdict is withheld if its revision was edited while the checker had it, so that nobody can take it for a verdict on the edit.
- An edit takes over the place and the deadline of a revision that was still waiting. Otherwise it gets a full deadline of its own.
- An earlier revision, or the same line again, is ignored, but sending an unchecked listing's line again gets it another try. The same revision with other contents is refused.
- An `older` line for a known listing is an edit if its revision is later. If it repeats an unchecked listing's line, that's due for a recheck again. Otherwise it's ignored. A removal is ignored if a later revision is known. After one, any revision of that id counts as new.
- A listing that can't fit in a batch by itself goes unchecked, and still replaces its earlier revision.
- After a checker fails, the new listings that it left unanswered go again in halves, and wait for a checker that hasn't just failed, if one is running. Meanwhile the listings behind them go to any idle checker. One goes unchecked once it has been the only one left in three failures. An edit starts with none against it. A recheck is put off by up to `--recheck-after`, unless it's owed, and goes unchecked after three failures in a row. No failure counts, for either kind, while any checker is on its first start. An unchecked listing isn't rechecked.
- Once a checker has failed on a recheck, even in a failure that doesn't count, it's the only recheck in any batch that it joins, until it gets an answer. It keeps its place in the order, so a batch that already has rechecks ends before it.
- A failed checker restarts after 50 ms, doubling up to 2 s. The run gives up once every checker has failed to start five times in a row.
- The run carries on if checkers say `ready`, and then fail on every batch. Each listing goes unchecked after its three failures, about 6 s apart.
- A verdict is on time when its checker answers, even if its reader is slow, or if it's then lost with the output, which exits with 3.
- An unchecked new listing counts as a missed deadline. So does one that's removed, or edited during its check, after its deadline. If that happens before its deadline, it counts as superseded.
- The summary at SIGUSR1 counts a listing that's overdue and still waiting as late.
- If the verdicts can't be written, the listings that were still waiting count as unchecked.
- A line whose id has half a surrogate pair is refused. Other fields may have one, unless the id has U+FFFD.
- Blank lines are ignored. A line of input that a signal cuts short is refused.
- An answer's line may be up to 1 MiB longer than `--max-bytes`.
- Verdicts that nobody is reading yet wait in memory.
- No message on standard error is dropped.
- When the work is done, a checker's input is closed, and it has 2 s to exit. Whatever it started ends with it.
