# mirror

A small office keeps one volume on two servers, `a` and `b`, so that it can lose either. A third machine, the tiebreaker `t`, has no disk, and only decides which server may carry on when the two lose touch. This program simulates all three. You give it a story of writes and failures, and it prints what each machine decides, which blocks are copied, and what ends up on both disks.

## A first story
In stories/cable.txt, the cable between the servers is cut for a while, and b misses a write. These commands build the program, and play that story on a volume of four blocks:

```
stet build
tmp/main --blocks 4 play stories/cable.txt
```

The second one prints this transcript:

```
> promote a
  a: becomes the primary
> write a 0 tax
  a: adds region 0 to its journal
  a: acknowledges write 1 (block 0 = tax), which is on both disks
> cut a b
  b: loses its peer
  a: loses its peer
  t: backs a in generation g1a
  a: carries on alone, in generation g2a
  t: backs a in generation g2a
  t: tells b that generation g1a is outdated
  b: records its disk as outdated
> write a 2 rent
  a: acknowledges write 2 (block 2 = rent) alone, and keeps the block marked
> heal a b
  b: chooses a as the source: its history continues the other's
  a: chooses a as the source: its history continues the other's
  a: copies block 2
  b: receives block 2 = rent
  a: is in sync, in generation g3a
  b: is in sync, in generation g3a

a: primary, in sync; history g1a g2a g3a; journal blocks 0-3
b: secondary, in sync; history g1a g2a g3a
t: last voted for a, in generation number 1
block  0    1  2     3
a      tax  .  rent  .
b      tax  .  rent  .
audit: every rule held; 2 acknowledged writes, none lost; the disks match
```

Each line that begins with `>` is a command from the story. The lines below it say what happened next, and begin with the machine that did it.

1. An operator promotes a to be the **primary**, which is the server that takes writes. Its **peer**, b, stays a **secondary**.
2. The primary **acknowledges** a write, or tells the writer that it's saved, once both disks have it. Until then the write is **in flight**. Blocks are grouped in **regions**, and the primary first notes the block's region in its **journal**, a short list on its disk. After a crash, that tells it where a write may have been interrupted.
3. When the cable is cut, the tiebreaker **backs** a, which lets it carry on alone. That begins a new **generation**, which is a stretch of the volume's life. `g2a` is generation 2, begun by a. Then b learns that it has been left behind, and records its disk as **outdated**.
4. While a is alone, it **marks** each block that it changes, so that it knows what b has missed.
5. When the cable is mended, the servers **resynchronize**. They compare their **histories**, which are the generations that each disk has been through. The one that's ahead is the **source**, and copies just the marked blocks.

The transcript ends with the state of each machine and a picture of both disks. The last line is the verdict of the **audit**, which watches every run for a broken rule.

## Running it
```
tmp/main play stories/interrupted.txt  # a script, from a file or standard input
tmp/main random --seed 7 --steps 100   # random failures, and then repairs
tmp/main random --failover             # the same, with servers that take the lead by themselves
```

The options `--blocks`, `--region-size` and `--journal-size` shape the volume. By default it has 16 blocks, a region has 4, and the journal holds 2 regions. The same seed always gives the same run. To replay any transcript, play the lines that begin with `>`, without that sign, and with the same options for the volume.

A volume has at most 10,000,000 blocks, and more is refused as a bad option. A full copy of that many takes over 3 GB of memory. A write takes time in proportion to the regions in the journal. A promotion or a resynchronization takes time in proportion to the whole volume, which the audit reads.

| Exit code | What it means |
|-|-|
| 0 | The run ended, and every rule held |
| 1 | The audit saw a rule broken |
| 2 | The script or an option was bad |
| 3 | The transcript or the help couldn't be written |
| 101 | One of the program's checks on itself failed |
| 102 | Memory ran out |
| 141 | The reader closed its pipe |

## Writing a script
A run starts with the disks in sync, no primary, and failover off. Each line has one command, and a word that begins with `#` starts a comment. A line ends at LF, CRLF or a bare CR, in any mixture, and at nothing else. The network delivers everything after each command, unless it's held. There are more samples in stories/, and whole runs in transcripts/, which are on four blocks unless the first line has options.

| Command | What happens |
|-|-|
| `promote a`, `demote a` | An operator asks a server to become the primary, or to stop |
| `flush a` | The server drops the regions in its journal at once, even if the network is held, so that a restart needn't copy them. Any region with a write in flight stays. It takes one disk update, or none if it drops nothing |
| `failover on`, `failover off` | Both servers may take the lead by themselves, or may not. The setting survives crashes and swaps |
| `write a 3 text` | One word for block 3 is sent to a, once |
| `write 3 text` | The office's client gets that write, and sends it until it's acknowledged |
| `crash t`, `restart t` | Any machine stops, or starts. What it had sent still arrives |
| `crash a after 2` | The server will lose power just after two more updates of its disk, data or metadata |
| `cut a b`, `heal a b` | A cable is cut, which loses what's on it, or is mended |
| `timeout a b` | a gives up its connection to b, and they reconnect. What a had sent still arrives |
| `hold`, `release` | The network stops delivering, or carries on |
| `deliver a b`, `deliver a b 3` | One held packet from a reaches b, or three do. News that a connection opened or closed counts as a packet |
| `swap b` | A server that's down gets a disk from another volume |
| `discard b` | An operator gives up that disk's contents, so the stopped copy can go ahead |
| `show` | Prints both disks now. `.` is an empty block, `?` is foreign data, and `^` marks blocks that hold different writes |

A value is one word of printable characters. Set aside those that take no column in the picture, such as U+200B or a combining accent: if what's left is nothing, `.` or `?`, the script is malformed. Any other value keeps all its characters. The rule only counts columns, so a value such as U+00A0 is accepted, though it's drawn blank.

## How it works
- **After a crash,** a server marks every block of the regions in its journal, since its peer may have missed a write to any of them.
- **Carrying on alone.** The tiebreaker has one vote for each generation that the servers share, and only the server that gets it may go on alone from there.
- **Meeting again.** The source copies the blocks that either disk has marked, and then both begin a shared generation. If one disk is **foreign**, which means that it came from another volume, the histories are unrelated, and the copy stops for an operator.
- **Failover.** A secondary takes the lead when an operator promotes it, or by itself while failover is on. If the servers are in sync and neither leads, a takes the lead with b's consent. A secondary without its peer takes over as soon as `promote` would succeed, but not while the tiebreaker is connected to the other server, unless that's a secondary without its peer too. The first to ask wins, and one that has to wait prints nothing. A server that returns follows the same rules, so it doesn't take the lead back from a working primary.
- **Demotion.** A server that `demote` made step down leaves the lead to its peer, until it restarts, is promoted, or `failover on` is given again.
- **The client** stands for the office's own software, and no failure affects it. After each command it sends its oldest write to the primary, unless that server has it pending. Of two primaries, it picks the one in the later generation. Each sending is a new write, with a new number, and an acknowledgement of any of them lets the client go on.

The machines' rules are in src/server.stet and its parts, src/tiebreaker.stet and src/history.stet, and the client's are in src/client.stet. NOTES.md has the rules that must always hold, and the choices that were made where the spec is silent.

## What's proved
These hold after every step of any run, on a volume of any size:

- **No acknowledged write is lost.** There's always a disk in the newest generation, and each such disk holds every acknowledged write, or a later write to the same block. The later one may never have been acknowledged. The client's writes go out in order, so once one is acknowledged, no earlier one of the client's replaces it there.
- **No write is garbled or made up.** Every write on a disk is one that was given to a primary, with the same number, block and text.
- **The disks match after a copy.** While both servers are in sync on an unbroken connection, their disks agree on every block that has no write in flight, and at most one of them is the primary.
- **No difference is forgotten.** Unless a disk is foreign, a mark or a journal covers every block where the two differ.
- **The two servers never both carry on alone.** Only a disk in the newest generation is used alone, or is copied from.
- **A disk that's recorded as outdated is never the primary's, and never the source of a copy.** It stays outdated until a copy ends.
- **A foreign disk keeps all its data until an operator discards it.** Until then, its server is never the primary, and takes no part in a copy.

src/rules.stet states the rules about the machines together. Smaller rules of each machine are proved too, and stand beside its code. For instance, a flush sends no packet and changes no role, mark or block. And the tiebreaker backs no takeover while it counts the other server as connected, unless that one last reported being a secondary without its peer.

The proofs cover the failures that a script can cause. So they leave out a disk update that's torn halfway, a damaged message and the loss of the only current disk, none of which is simulated. They also only say that no harm is done, which would be true of servers that refused everything.

Three things that the proofs rely on are checked as the program runs: that each message suits its receiver's state, that a peer answers writes in order, and that a history is in order. It's only tested that those checks never fail.

## What's only tested
- **The volume comes back.** There's always a disk that's neither outdated nor behind, though it may have to wait for its peer. Once everything is repaired, the copy finishes, writes are taken again, and the client has none left.
- **Failover does its job.** It leaves no server waiting that could lead, and nobody takes over while it's off. Failures of the servers' link never move the lead from a primary that keeps the tiebreaker, and a demotion lasts as long as it should.
- **The client keeps each write until that very write is acknowledged,** and picks the right server and moment to send it.
- **A flush does its job.** It's one disk update or none, writes go on as before, and a restart marks nothing for a region that was flushed and hasn't been written since.
- **The command is faithful.** It reads a script as described above, passes each command to the machine that it names, and prints what happened.
- **The audit notices a broken rule,** and the command then says so and exits with 1. The audit shares none of the rules that it judges. It follows each decision, and reads both disks after a promotion or a resynchronization, before a discard or a swap, and at the end.
- **A large journal doesn't slow a copy or the audit** (test/speed.sh).

The tests apply the audit after every step of long random runs. They also try every order of events on a volume of two blocks, with a few failures and orders placed anywhere among them (src/explore.tests). To check it all, run `stet prove --thorough`, and then `stet test --thorough --scripts`.
