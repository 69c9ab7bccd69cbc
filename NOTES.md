# Notes

## Open questions about the spec
- **Does "diskless" mean that the tiebreaker forgets?** Taken as yes. After a restart it gives no new vote until it has heard from both servers.
- **Who starts a failover?** Taken as an operator, by `promote`. A primary that loses its peer asks for backing by itself.
- **Where is a disk "recorded as outdated"?** On the disk itself, once the tiebreaker or its peer has told it. A disk that hasn't been told yet can't carry on alone or be copied from. Its server can still be promoted by a consent that its peer sent earlier, but then acknowledges nothing. Ruling that out would take consents that expire, and so clocks.
- **What may the operator do about unrelated histories?** Only discard the disk that came from another volume. Nothing forces a promotion or discards this volume's own disk, since either could lose acknowledged writes.
- **May the tiebreaker take back a vote that wasn't used?** Taken as no. If the winner crashes, becomes outdated or has its disk swapped first, the other server can't lead until a copy begins or the tiebreaker restarts, even with the only current disk and the tiebreaker in reach. The alternative is to let the winner give its vote up.
- **Should a script be able to lose the only current disk?** Taken as no, since no rules could survive that. So `swap` does nothing unless the other disk is current. The alternative is to play it, and report the writes as lost.
- **How large may a volume be?** The spec gives no limit. Both disks are held in memory, so `--blocks` above 10,000,000 is refused as a bad option.

## Rules that must always hold
1. A write that I was told is saved is never lost, unless a later write replaces it.
2. After a resynchronization, both disks match block for block.
3. A disk that is recorded as outdated is never promoted, and never copied from.
4. The two servers never both carry on alone. A server writes only with its peer, or with the tiebreaker's backing.
5. A write that a crash interrupts never leaves a difference between the disks that nobody knows about.
6. When the disks' histories are unrelated, nothing is copied until an operator decides.

## Other rules that a user would notice
- A write that was never acknowledged may survive or be undone. Either way, both disks end up agreeing on it.
- A primary with neither its peer nor backing holds its writes until it has one. If it learns that it was replaced, it steps down and never acknowledges them.
- A server that's alone stops writing while it's without the tiebreaker.
- A primary that's cut off can't know that it was replaced, so two servers may show as primary for a while. The old one can only acknowledge writes that had already reached the new one.
- The target of a resynchronization is outdated until that ends, even with nothing to copy. If the source fails meanwhile, nobody can write until it's back.
- Within one generation, the source is the disk that isn't outdated, or else the primary, or else the one with marks, or else a.
- Two servers that ask each other for promotion at once are both refused. A restarted server is a secondary.
- Writes go on during a copy. A write waits if it needs a place in the journal and every region there has a write in flight, and later writes wait behind it.
- A single block or metadata update is never torn, and a disk loses nothing in a crash.
- `crash a after 2` may be given while a is down. It replaces any earlier count, and a crash or a swap calls it off.
- A command that can't apply, such as a write to a server that's down, is reported in the transcript, and the run goes on. Repeating `hold` or `release` is silent. A malformed script isn't played at all.
