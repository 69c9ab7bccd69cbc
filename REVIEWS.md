# Reviews

## 2027-01-07, at 9a2aa52
One bug, which is about speed. I found no lost write, wrong answer or panic.

### What I tried
- About 135,000 generated scripts with every command, on 1 to 7 blocks, with and without `hold`. A checker of my own read each transcript, with a `show` after every command. It checked the acknowledged writes, the client's order, the journal against the lines that change it, that a flush changes nothing else, that link failures don't move the lead, that `promote` finds nobody waiting, and that repairs end in sync. Those runs had 68,000 flushes that dropped something, and 2,500 of them left a busy region.
- 20,000 `random` runs on various volumes, half with `--failover`. Each ended in sync, replayed byte for byte, and passed the audit again with flushes put in.
- CRLF, wide and invisible characters, values like `^` and `a#b`, malformed lines, the largest counts and sizes, a folder as the script, a transcript piped back in, and 10,000,000 blocks with journals of up to 200,000 regions.

### Bugs
**1. With a large journal, a run takes minutes if it ends between `discard b` and the start of the copy.** It's minor: the answer is right, and it needs both a very large volume and a very large journal.

    { echo 'promote a'; seq -f 'write a %.0f x' 0 50 9999999
      printf 'crash b\nswap b\nrestart b\ncrash b after 1\ndiscard b\n'; } > story
    time tmp/main --blocks 10000000 --region-size 50 --journal-size 200000 play story | tail -n 1

- The right answer takes about 12 s, as the same script does with a and b exchanged. README.md says that writes take time in proportion to the journal, and that the audit reads the volume, but nothing there takes the product of the two.
- The program took 134 s. With `hold` in place of `crash b after 1`, it took 75 s for 100,000 regions of 100 blocks and 13 s for 10,000 of 1,000, against 8 s and 7 s with a and b exchanged.

### For the owner to decide
NOTES.md gives each of these, so none is counted as a bug. None loses data. In the scripts, `;` stands for a new line.

1. **A flush can leave the copy that it was meant to spare, and doesn't say so.** This is the open question in NOTES.md. In `promote a; hold; write a 0 x; flush a; release; crash a; restart a`, a says that it "has nothing to drop from its journal", just as it would of an empty one. The write is then acknowledged before the crash, and the restart still marks and copies blocks 0-3. Keeping the region while its write is in flight is right. Should the line name what stayed, or the region go once its writes land?
2. **A vote that its winner never uses keeps the volume out of service.** In `failover on; write 0 x; hold; cut a b; deliver b a; deliver a t; crash a; release; promote b`, b is refused, though it has every write and reaches the tiebreaker. NOTES.md says that this lasts "until a copy begins or the tiebreaker restarts", but a restart isn't enough while a is down. After `crash t; restart t; promote b`, b is refused again, since t hasn't heard from a. Nothing brings the volume back until a runs again, if only with a swapped disk.
3. **A moment's loss of the link can leave the only running disk outdated, with nothing to copy.** In `promote a; write a 0 x; failover on; crash a after 2; timeout a b; promote b`, the disks match, but b is refused, and nobody can write until a is back.
