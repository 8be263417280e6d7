# Notes

## Open questions about the spec
- **Should an idle checker recheck listings when nothing new is arriving?** The spec only says that rechecks fill spare room, so they never get a batch of their own. They pile up while the market is silent, and a listing that's too large to share a batch is never rechecked.
- **Should a verdict come out if its revision was edited while the checker had it?** It's withheld, so that nobody can take it for a verdict on the edit.
- **Does an edit restart the seller's wait?** Not if the earlier revision was still waiting: the edit takes over its place and its deadline. Otherwise the edit gets a full deadline of its own.

## Rules that must always hold
1. A verdict is only ever given for the exact revision that the checker saw.
2. Once I've edited my listing, the revision that was still waiting is never sent, and the edit is checked in its place.
3. No batch has more listings or more bytes than the limits allow.
4. Rechecks never join a batch when the estimate says that they'd make a new listing late.
5. My listing is never held back for company past the time when the estimate says that it has to go.
6. My listing is never lost: its latest revision gets one answer, even if a checker crashes or hangs, and it's never called allowed unless a checker said so.
7. The summary owns up to every missed deadline.
