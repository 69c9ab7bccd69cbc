# mirror

Simulates one volume that's mirrored by two servers, `a` and `b`, with a diskless tiebreaker, `t`. It plays failures, and prints each decision, the copied blocks and both disks.

    stet build                                       # writes tmp/main
    tmp/main --blocks 8 play stories/interrupted.txt # a script, from a file or standard input
    tmp/main random --seed 7 --steps 100             # random failures, and then repairs

`--blocks`, `--region-size` and `--journal-size` shape the volume, and are 16, 4 and 2 by default. A volume has at most 10,000,000 blocks, and a full copy of that many takes over 3 GB. The lines that begin with `>` in any transcript are a script that replays it. The exit code is 0, or 1 if the audit saw a rule broken, 2 for a bad script or option, 3 if output was lost, 102 if memory ran out, and 141 if the reader closed its pipe.

## Scripts
A run starts with the disks in sync and no primary. Each line has one command, and a word that begins with `#` starts a comment. The network settles after each command, unless it's held. stories/ has samples.

| Command | What happens |
|-|-|
| `promote a`, `demote a` | An operator asks a server to become the primary, or to stop |
| `write a 3 text` | A client writes one word to block 3 |
| `crash t`, `restart t` | Any machine stops, or starts. What it had sent still arrives |
| `crash a after 2` | The server will lose power just after two more updates of its disk, data or metadata |
| `cut a b`, `heal a b` | A cable is cut, which loses what's on it, or is mended |
| `timeout a b` | a gives up its connection to b, and they reconnect. What a had sent still arrives |
| `hold`, `release` | The network stops delivering, or carries on |
| `deliver a b`, `deliver a b 3` | One held packet from a reaches b, or three do. News that a connection opened or closed counts as a packet |
| `swap b` | A server that's down gets a disk from another volume |
| `discard b` | An operator gives up that disk's contents, so the stopped copy can go ahead |
| `show` | Prints both disks now. `.` is an empty block, `?` is foreign data, and `^` marks blocks that hold different writes |

## How it works
- **Writing.** The primary puts a block's region in its journal, writes its own disk, and acknowledges once its peer has the write too. After a crash, it marks every block of the regions in its journal.
- **Carrying on alone.** The tiebreaker has one vote for each shared generation. The server that gets it begins a new generation, and marks each block before changing it. `g2a` is generation 2, begun by a.
- **Meeting again.** The disk whose history continues the other's is the source, and copies the blocks that either has marked. Then both begin a shared generation. Unrelated histories stop the copy.

The machines' rules are in src/server.stet and its parts, src/tiebreaker.stet and src/history.stet. NOTES.md has the rules that must always hold, and the choices made where the spec is silent.

## What's proved, and what isn't
These are proved of one machine at a time, for any messages, and with a power cut after any disk update:
- A server whose disk is recorded as outdated is never the primary, and never the source of a copy.
- The plan for a copy never overwrites a generation that its source hasn't been through, and stops if the histories have nothing in common. A disk that's ahead, and isn't outdated, is the source.
- The primary puts a client's write on its own disk only where a mark or the journal covers it. The journal covers every write in flight. Recalling those writes marks them, and recovering from a crash leaves covered whatever was covered.
- A server writes alone only as a backed primary whose disk records that it's alone.
- The tiebreaker backs only a server that has its vote, or that reports being alone already. Until it crashes, it never moves a vote within a generation, and it doesn't vote before it has heard from both servers.

**The rules about the three machines together are not proved:** that no acknowledged write is lost, that the disks match after a copy, that both servers never carry on alone, and that a foreign disk is left untouched. An audit checks them in every run, reading the disks after each promotion and resynchronization, and at the end. Tests apply that audit after every step of random runs, and to every order of events in a two-block cluster, with up to two failures, or one failure and two orders or writes. They also test that a repaired cluster takes writes again.
