#!/bin/bash
# Compares the times of runs of the built program, $PROGRAM, that should take about as long.
set -euo pipefail

# Plays a story with these options, checks how it ends, and sets `took` to the processor time in
# milliseconds, which other load on the machine hardly changes.
measure() {
  local story=$1 ending=$2 TIMEFORMAT='%3U %3S' user system
  shift 2
  { time "$PROGRAM" "$@" play "$story" 2>&3 | tail -n 1 > out; } 3>&2 2> times
  grep -qxF "audit: every rule held; $ending" out || { cat out; exit 1; }
  read -r user system < <(tr -d '.,' < times)
  took=$((10#$user + 10#$system))
}

# A search of the journal for each block makes these runs over five times as slow.
expect_about() {
  local usual=$1 name=$2
  echo "$name: $took ms, against $usual ms"
  ((took <= 3 * usual))
}

# In these stories L is the server that leads, and O is the other. A ; stands for a new line.
say() { echo "$1" | sed "s/; /\n/g; s/L/$leader/g; s/O/$other/g"; }

# Writes to every so many blocks, up to the last.
write_every() { seq -f "write $leader %.0f x" 0 "$1" "$2"; }

# Plays the story with a journal of 8, and then with one of this size.
compare_journals() {
  local name=$1 ending=$2 region_size=$3 journal_size=$4 usual
  measure story "$ending" --blocks 1000000 --region-size "$region_size" --journal-size 8
  usual=$took
  measure story "$ending" --blocks 1000000 --region-size "$region_size" \
    --journal-size "$journal_size"
  expect_about "$usual" "$leader leads, $name"
}

# However many inputs arrive while writes wait for the journal, its size doesn't matter.
time_held_writes() {
  local matching='acknowledged writes, none lost; the disks match'
  {
    say 'promote L; crash t; crash O; swap O; restart O'
    write_every 100 999999
    say 'discard O'
  } > story
  compare_journals 'a full copy' "10,000 $matching" 100 2000

  {
    say 'promote L; crash O'
    write_every 1 999999
    say 'crash t'
    write_every 50 999999
    say 'restart O'
  } > story
  compare_journals 'a copy of marked blocks' "1,020,000 $matching" 50 5000

  {
    say 'promote L; hold'
    write_every 100 999999
    seq -f "promote $leader # %.0f" 500000
    say release
  } > story
  compare_journals 'refused orders' "10,000 $matching" 100 5000
}

# Wherever a run ends, the audit adds little to the time that it took to fill a large journal.
time_endings() {
  local options='--blocks 2000000 --region-size 25 --journal-size 80000' usual rest
  local written='80,000 acknowledged writes, none lost'
  { say 'promote L'; write_every 25 1999999; } > opening
  measure opening "$written; the disks match" $options
  usual=$took
  for rest in 'crash O after 1; discard O' 'hold; discard O' 'hold; discard O; crash L' \
    'hold; discard O; deliver O L; deliver L O'; do
    { cat opening; say "crash O; swap O; restart O; $rest"; } > story
    measure story "$written; the disks differ" $options
    expect_about "$usual" "$leader leads, $rest"
  done
}

for servers in 'a b' 'b a'; do
  read -r leader other <<< "$servers"
  time_held_writes
  time_endings
done
