# Notes

## Open questions about the spec
None.

## Rules that must always hold
1. A write that I was told is saved is never lost, unless a later write replaces it.
2. After a resynchronization, both disks match block for block.
3. A disk that is recorded as outdated is never promoted, and never copied from.
4. The two servers never both carry on alone. A server writes only with its peer, or with the tiebreaker's backing.
5. A write that a crash interrupts never leaves a difference between the disks that nobody knows about.
6. When the disks' histories are unrelated, nothing is copied until an operator decides.
7. While the primary and the tiebreaker stay up and connected, failures of the link between two servers that had settled in sync never move the lead by themselves.
8. With failover on and the network settled, no server is left waiting that `promote` would make the primary, unless it was demoted.
9. Once one of the client's writes is acknowledged, an earlier one of the client's never replaces it.
10. A flush never takes the volume out of service, and never clears a mark.
11. A restart marks no block on account of a region that was flushed and hasn't been written since.
12. A script plays the same, whichever line endings it has.

## Other rules that a user would notice
**Who leads**
- A restarted server is a secondary. No order forces a promotion, even if the other server never returns.
- Two servers that ask each other for the lead at once are both refused. One that was taking over by itself then asks again.
- If an operator promotes a server whose takeover is under way, the takeover becomes the operator's promotion, and is granted or refused aloud.
- A `demote` that's refused doesn't keep a server from taking over, and a `promote` that's refused doesn't free one that was demoted.
- A primary that's cut off can't know that it was replaced, so two servers may show as primary for a while. The old one can only acknowledge writes that had already reached the new one. When it finds out, it steps down, and never acknowledges the rest.

**The tiebreaker**
- It never takes back a vote, but forgets everything in a crash, and then gives no vote until it has heard from both servers. A vote can go unused if its winner crashes, is cut off, becomes outdated, has its disk swapped or has its `promote` refused. The other server then can't lead until a copy begins, or a restarted tiebreaker can vote again.
- It counts a server as connected from the news that their connection opened until the news that it closed. A report from an earlier connection doesn't clear the way for a takeover. So a server that returns to find the primary cut off from both it and the tiebreaker takes over, if `promote` would succeed.

**Writes**
- A primary that loses its peer asks for backing by itself. It holds its writes while it has neither, so a server that's alone stops writing while it's without the tiebreaker.
- A write that was never acknowledged may survive or be undone. Either way, both disks end up agreeing on it.
- Writes go on during a copy. A write waits if it needs a place in the journal and every region there has a write in flight, and later writes wait behind it.
- A flush lists only what it dropped, or says that there's "nothing to drop". A region that stays needs another `flush` once its writes have landed.

**Copies**
- A disk is recorded as outdated on the disk itself, once the tiebreaker or its peer has told it. A disk that hasn't been told yet can't carry on alone or be copied from. Its server can still be promoted by a consent that its peer sent earlier, but then acknowledges nothing.
- The target of a resynchronization is outdated until that ends, even with nothing to copy. If the source fails meanwhile, nobody can write until it's back.
- Within one generation, the source is the disk that isn't outdated, or else the primary, or else the one with marks, or else a.
- With unrelated histories, an operator may only discard the disk that came from another volume. Nothing discards this volume's own disk.

**Scripts**
- A disk loses nothing in a crash, and `swap` does nothing unless the other disk is current.
- `crash a after 2` may be given while a is down. It replaces any earlier count, and a crash or a swap calls it off.
- A command that can't apply, such as a write to a server that's down, is reported in the transcript, and the run goes on. Repeating `hold`, `release` or `failover off` is silent. A malformed script isn't played at all.
- The `failover on` that begins `random --failover` isn't one of its `--steps`.
