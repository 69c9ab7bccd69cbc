# Reviews

## 2027-01-07, at 9a2aa52
One bug, which is about speed. I found no lost write, wrong answer or panic.

### What I tried
- About 135,000 generated scripts with every command, on 1 to 7 blocks, with and without `hold`. A checker of my own read each transcript, with a `show` after every command. It checked the acknowledged writes, the client's order, the journal against the lines that change it, that a flush changes nothing else, that link failures don't move the lead, that `promote` finds nobody waiting, and that repairs end in sync. Those runs had 68,000 flushes that dropped something, and 2,500 of them left a busy region.
- 20,000 `random` runs on various volumes, half with `--failover`. Each ended in sync, replayed byte for byte, and passed the audit again with flushes put in.
- CRLF, wide and invisible characters, values like `^` and `a#b`, malformed lines, the largest counts and sizes, a folder as the script, a transcript piped back in, and 10,000,000 blocks with journals of up to 200,000 regions.

### Bugs
**1. With a large journal, a run takes minutes if it ends between `discard b` and the start of the copy.** It's minor: the answer is right, and it needs both a very large volume and a very large journal.

    { echo 'promote a'; seq -f 'write a %.0f x' 0 50 9999999
      printf 'crash b\nswap b\nrestart b\ncrash b after 1\ndiscard b\n'; } > story
    time tmp/main --blocks 10000000 --region-size 50 --journal-size 200000 play story | tail -n 1

- The right answer takes about 12 s, as the same script does with a and b exchanged. README.md says that writes take time in proportion to the journal, and that the audit reads the volume, but nothing there takes the product of the two.
- The program took 134 s. With `hold` in place of `crash b after 1`, it took 75 s for 100,000 regions of 100 blocks and 13 s for 10,000 of 1,000, against 8 s and 7 s with a and b exchanged.

### For the owner to decide
NOTES.md gives each of these, so none is counted as a bug. None loses data. In the scripts, `;` stands for a new line.

1. **A flush can leave the copy that it was meant to spare, and doesn't say so.** This is the open question in NOTES.md. In `promote a; hold; write a 0 x; flush a; release; crash a; restart a`, a says that it "has nothing to drop from its journal", just as it would of an empty one. The write is then acknowledged before the crash, and the restart still marks and copies blocks 0-3. Keeping the region while its write is in flight is right. Should the line name what stayed, or the region go once its writes land?
2. **A vote that its winner never uses keeps the volume out of service.** In `failover on; write 0 x; hold; cut a b; deliver b a; deliver a t; crash a; release; promote b`, b is refused, though it has every write and reaches the tiebreaker. NOTES.md says that this lasts "until a copy begins or the tiebreaker restarts", but a restart isn't enough while a is down. After `crash t; restart t; promote b`, b is refused again, since t hasn't heard from a. Nothing brings the volume back until a runs again, if only with a swapped disk.
3. **A moment's loss of the link can leave the only running disk outdated, with nothing to copy.** In `promote a; write a 0 x; failover on; crash a after 2; timeout a b; promote b`, the disks match, but b is refused, and nobody can write until a is back.

## 2027-01-07, second review, at 43485e0
One more bug, which is about speed too. I found no lost write, wrong answer or panic. The code hasn't changed since the first review, so its findings stand.

### What I tried
- A search in a scratch copy that steers toward states it hasn't seen, to go deeper than random scripts do: 6,000,000 walks and 93,000,000 steps, on three blocks with the network held. After each walk it checked the audit, rule 8, that no demoted server took over, that repairs end in sync with no marks, that a primary leaves the client no writes, and then rule 7. It also sorted the states in which a current disk reaches the tiebreaker and yet nobody can write, which gave 1 and 2 below.
- The tickets' promise that old runs print the same: 4,000 scripts and 4,000 `random` runs against each of the builds from before failover and before flush. All matched byte for byte, and so did the 15 given cases.
- About 12,000 takeovers against an operator's `promote` in their place. They print the same lines, except where the takeover falls inside a `timeout`, which an unheld `promote` can't.
- Time, for most commands repeated 1,000 times on 1,000,000 blocks, 200,000 held or waiting writes, packets or switches, 20,000 interrupted resynchronizations, and 3,000,000 random steps.
- The largest region and journal sizes, the lowest seed, repeated options, a script through a link or a pipe, a script that its own transcript is appended to, one cut short, closed input and output, and other encodings and line endings.

### Bugs
**1. A copy takes minutes if the primary is holding more writes than its journal can take.** It's minor: the answer is right, and it needs a large copy and a journal of a thousand regions or so. That's a far smaller journal than in the first review's bug, and this run ends in sync.

    { printf 'promote a\ncrash t\ncrash b\nswap b\nrestart b\n'
      seq -f 'write a %.0f x' 0 1000 9999999; echo 'discard b'; } > story
    time tmp/main --blocks 10000000 --region-size 1000 --journal-size 2000 play story | tail -n 1

- The right answer takes 11 to 15 s, as the same 10,000 writes and the same copy do with `--journal-size 8`, with `--journal-size 10000`, or with `discard b` before the writes. README.md says that a write takes time in proportion to the journal, and a resynchronization to the volume, but nothing there takes the product of the two.
- The program took 144 s, and 108 s with `--journal-size 1000`.
- It needs no swap. With `--blocks 1000000 --region-size 50`, play `promote a`, `crash b`, a write to a for every block, `crash t`, a write to a for every 50th block, and `restart b`. That took 36 s with `--journal-size 5000`, and 2 s with 8.

### For the owner to decide
None is counted as a bug, and none loses data. In the scripts, `;` stands for a new line.

1. **An unused vote can stop the volume with all three machines running.** This widens the first review's item 2, where the winner had crashed. In both cases a is a working primary with every write, reaches the tiebreaker, steps down, and is then refused `promote`.
   - The winner is only cut off, which NOTES.md's list of causes leaves out: `failover on; cut a t; hold; cut a b; deliver a b; deliver b t; cut b t; release; heal a t; promote a`. Restarting t doesn't help until b reaches it again.
   - The winner's `promote` was refused, so the operator has no reason to think that it counted: `promote a; hold; timeout a b; deliver a b; promote b; deliver b t 2; deliver a b; deliver b a 2; deliver a b; cut a b; release; promote a; promote b`. Both are refused, though both reach t, and only the servers' link is cut. Mending it or restarting t lets a lead again.
2. **If the whole office loses power and one server doesn't come back, the other can't lead.** In `failover on; write 0 x; crash t; crash a; crash b; restart t; restart a; promote a`, a has every write and is refused, since t hasn't heard from b. That follows from NOTES.md, and it's the safe answer for a tiebreaker with no disk. But no order overrides it, so the volume is out of service until b runs again. Should an operator be able to say that b is gone for good?
3. **A script whose lines end in a bare CR can pass without being played.** If it begins with a comment, as every file in stories/ does, the whole script is that comment. `tr '\n' '\r' < stories/alone.txt | tmp/main play` plays nothing, says "every rule held" and exits with 0. Such files are rare now.
