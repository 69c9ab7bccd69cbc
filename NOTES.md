# Notes

## Open questions about the spec
- **Does "diskless" mean that the tiebreaker forgets?** Taken as yes. After a restart it gives no new vote until it has heard from both servers.
- **Who starts a failover?** Taken as an operator, by `promote`. A primary that loses its peer asks for backing by itself.
- **Where is a disk "recorded as outdated"?** On the disk itself, once the tiebreaker or its peer has told it. A disk that hasn't been told yet is stopped by the tiebreaker's vote and by the histories.
- **What may the operator do about unrelated histories?** Only discard the disk that came from another volume. Nothing forces a promotion or discards this volume's own disk, since either could lose acknowledged writes.

## Rules that must always hold
1. A write that I was told is saved is never lost, unless a later write replaces it.
2. After a resynchronization, both disks match block for block.
3. A disk that is recorded as outdated is never promoted, and never copied from.
4. The two servers never both carry on alone. A server writes only with its peer, or with the tiebreaker's backing.
5. A write that a crash interrupts never leaves a difference between the disks that nobody knows about.
6. When the disks' histories are unrelated, nothing is copied until an operator decides.
