# mirror

Simulates one volume that's mirrored by two servers, `a` and `b`, with a diskless tiebreaker, `t`. It plays failures, and prints each decision, the copied blocks and both disks.

    stet build                                       # writes tmp/main
    tmp/main --blocks 8 play stories/interrupted.txt # a script, from a file or standard input
    tmp/main random --seed 7 --steps 100             # random failures, and then repairs
    tmp/main random --failover                       # the same, with failover and the client

`--blocks`, `--region-size` and `--journal-size` shape the volume, and are 16, 4 and 2 by default. A volume has at most 10,000,000 blocks, and a full copy of that many takes over 3 GB. A write takes time in proportion to the regions in the journal, and a promotion or a resynchronization in proportion to the whole volume, which the audit reads.

To replay a transcript, play the lines that begin with `>`, without that sign, and with the same options for the volume. The exit code is 0, or 1 if the audit saw a rule broken, 2 for a bad script or option, 3 if the transcript or the help couldn't be written, 101 if one of the checks below failed, 102 if memory ran out, and 141 if the reader closed its pipe.

## Scripts
A run starts with the disks in sync, no primary, and failover off. Each line has one command, and a word that begins with `#` starts a comment. A line ends at LF, CRLF or a bare CR, in any mixture, and at nothing else. The network settles after each command, unless it's held. stories/ has samples, and transcripts/ has whole runs, on four blocks unless the first line has options.

| Command | What happens |
|-|-|
| `promote a`, `demote a` | An operator asks a server to become the primary, or to stop |
| `flush a` | The server drops the regions in its journal at once, even if the network is held, so that a restart needn't copy them. Any region with a write in flight stays |
| `failover on`, `failover off` | Both servers may take the lead by themselves, or may not. The setting survives crashes and swaps |
| `write a 3 text` | One word for block 3 is sent to a, once |
| `write 3 text` | The office's client gets that write, and sends it until it's acknowledged |
| `crash t`, `restart t` | Any machine stops, or starts. What it had sent still arrives |
| `crash a after 2` | The server will lose power just after two more updates of its disk, data or metadata |
| `cut a b`, `heal a b` | A cable is cut, which loses what's on it, or is mended |
| `timeout a b` | a gives up its connection to b, and they reconnect. What a had sent still arrives |
| `hold`, `release` | The network stops delivering, or carries on |
| `deliver a b`, `deliver a b 3` | One held packet from a reaches b, or three do. News that a connection opened or closed counts as a packet |
| `swap b` | A server that's down gets a disk from another volume |
| `discard b` | An operator gives up that disk's contents, so the stopped copy can go ahead |
| `show` | Prints both disks now. `.` is an empty block, `?` is foreign data, and `^` marks blocks that hold different writes |

A value is one word of printable characters. Set aside those that take no column in the picture, such as U+200B or a combining accent: if what's left is nothing, `.` or `?`, the script is malformed. Any other value keeps all its characters. The rule only counts columns, so a value such as U+00A0 is accepted, though it's drawn blank.

## How it works
- **Writing.** The primary puts a block's region in its journal, writes its own disk, and acknowledges once its peer has the write too. After a crash, it marks every block of the regions in its journal.
- **Carrying on alone.** The tiebreaker has one vote for each shared generation. The server that gets it begins a new generation, and marks each block before changing it. `g2a` is generation 2, begun by a.
- **Meeting again.** The disk whose history continues the other's is the source, and copies the blocks that either has marked. Then both begin a shared generation. Unrelated histories stop the copy.
- **Failover.** If the servers are in sync and neither leads, a takes the lead with b's consent. A secondary without its peer takes it as soon as `promote` would succeed, but not while the tiebreaker is connected to the other server, unless that's a secondary without its peer too. The first to ask wins, and one that has to wait prints nothing. A server that returns doesn't take the lead back.
- **Demotion.** A server that `demote` made step down leaves the lead to its peer, until it restarts, is promoted, or `failover on` is given again.
- **The client.** After each command it sends its oldest write to the primary, or to the one in the later generation, unless that server has it pending. Each sending is a new write, with a new number, and an acknowledgement of any of them lets the client go on. No failure affects the client.

The machines' rules are in src/server.stet and its parts, src/tiebreaker.stet and src/history.stet, and the client's are in src/client.stet. NOTES.md has the rules that must always hold, and the choices made where the spec is silent.

## What's proved, and what isn't
**Proved of the three machines together,** after every step of any run, with or without failover, the client and flushes, for any size of volume (src/rules.stet):
- No acknowledged write is lost. There's always a disk in the newest generation, and each such disk holds every acknowledged write, or a later write to the same block. The later one may never have been acknowledged.
- No write is garbled or made up. Every write on a disk is one that a client gave to a primary, with the same number, block and text. So a rejected write is never stored.
- Once one of the client's writes is acknowledged, no disk in the newest generation holds an earlier one of the client's in that block. The client sends its writes in order, and just as they were given.
- The disks match after a copy. While both servers are in sync on an unbroken connection, their disks agree on every block that has no write in flight, and at most one of them is the primary.
- The two servers never both carry on alone. Only a disk in the newest generation is used alone, or is copied from.
- Unless a disk is foreign, every block where the two differ is covered by a mark or a journal.
- A foreign disk keeps all its data until an operator discards it. Until then, its server is never the primary, and takes no part in a copy.

**Proved of one machine,** for any messages, and with a power cut after any disk update:
- A server whose disk is recorded as outdated is never the primary, and never the source of a copy. A disk stops being outdated only when a copy ends.
- The plan for a copy never overwrites a generation that its source hasn't been through, and stops if the histories have nothing in common. A disk that's ahead, and isn't outdated, is the source.
- A source adds the target's marks to its own, and finishes only when none is left. It clears a mark only when the target says that it has stored the block, and a target only says that once it has.
- A mirrored write is acknowledged only when the peer says that it has stored that write, and the peer only says that once it has.
- The primary puts a client's write on its own disk only where a mark or the journal covers it. The journal covers every write in flight. Losing the peer marks those writes' blocks, and recovering from a crash leaves covered whatever was covered.
- A flush leaves in the journal just the regions that have a write in flight. It sends nothing, and changes no role, backing, mark, block or pending write.
- A region only enters the journal as a write to it begins, and recovering from a crash marks no block outside the journal's regions.
- A server writes alone only if it's the primary, the tiebreaker has backed it, and its disk records that it's alone.
- A server that's stopped for an operator changes no block of a foreign disk.
- The tiebreaker backs only a server that has its vote, or that reports being alone already. Until it crashes, it never moves a vote within a generation, and it doesn't vote before it has heard from both servers.
- The tiebreaker neither votes for a takeover nor backs one while it counts the other server as connected, unless that server last reported being a secondary without its peer.
- Without an operator's `promote`, a secondary takes the lead on the tiebreaker's word only if that backs a takeover. While a server counts itself as demoted, it neither takes over that way, nor asks its peer for the lead by itself.

**Where the proofs stop.** They cover the failures that a script can cause, so not a torn update, a damaged message or the loss of the only current disk. They're about the simulated machines. Reading a script, passing each command on to the machine that it names, and printing the transcript are only tested. And the proofs only say that no harm is done, which would also be true of servers that refused everything.

**Checked at run time.** The proofs rely on a few checks, which end the run if they fail: that each message suits its receiver's state, that a peer answers writes in order, and that a history is in order. It's only tested that they never fail.

An audit also watches every run, and shares none of the rules that it judges. It follows each decision, and reads both disks after a promotion or a resynchronization, before a discard or a swap, and at the end. It looks for an acknowledged write by its number, and leaves its text to the proof. Given the blocks that differ, it's proved to tell whether marks and journals cover them all. Finding those blocks is only tested.

**Only tested:**
- That there's always a disk that's neither outdated nor behind. That disk may still have to wait for its peer before it can lead (NOTES.md).
- That a repaired cluster finishes its copy, and takes writes again.
- That failures of the servers' link never move the lead from a primary that keeps the tiebreaker. The tiebreaker's part in that is proved, as above, but not that a primary always reports itself as one.
- That failover leaves no server waiting that could lead, that a demotion lasts as long as it should, and that nobody takes over while failover is off.
- That the client keeps each write until that very write is acknowledged, picks the right server and moment to send it, and has none left after the repairs.
- That a flush is one disk update or none, and that the cluster takes writes after it just as before.
- That over a whole run, a restart marks nothing for a region that was flushed and not written since. Each server's steps toward that are proved, as above.
- That a script plays the same with any line endings, and that just the values described above are accepted.
- That a large journal doesn't slow a copy while writes wait, or the audit of disks that differ, whichever server leads (test/speed.sh).
- That the transcript and the picture of the disks say what happened.
- That the audit notices a broken rule, and that the command then says so and exits with 1.

Tests apply the audit after every step of random runs, and to every order of events in a two-block cluster, with up to two failures, or one failure and two orders or writes to either block, or one failure, one order and a flush while a write is in flight. With failover on, they try every order of events with three failures of the servers' link, any two failures, one failure while the client writes, or four orders and three changes of the setting. Whenever the network is quiet, they check that `promote` would find nobody waiting.
