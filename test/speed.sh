#!/bin/bash
# Compares the times of runs of the built program, $PROGRAM, that should take about as long.
set -euo pipefail

# Plays a story with these options, checks how it ends, and sets `took` to the processor time in
# milliseconds, which other load on the machine hardly changes.
measure() {
  local story=$1 ending=$2 TIMEFORMAT='%3U %3S' user system
  shift 2
  { time "$PROGRAM" "$@" play "$story" 2>&3 | tail -n 1 > out; } 3>&2 2> times
  grep -qxF "audit: every rule held; $ending" out || { cat out; exit 1; }
  read -r user system < <(tr -d '.,' < times)
  took=$((10#$user + 10#$system))
}

# A search of the journal for each block makes these runs over five times as slow.
expect_about() {
  local usual=$1 name=$2
  echo "$name: $took ms, against $usual ms"
  ((took <= 3 * usual))
}

# The primary holds more writes than its journal can take, all through a copy.
{
  printf 'promote a\ncrash t\ncrash b\nswap b\nrestart b\n'
  seq -f 'write a %.0f x' 0 100 999999
  echo 'discard b'
} > story
ending='10,000 acknowledged writes, none lost; the disks match'
measure story "$ending" --blocks 1000000 --region-size 100 --journal-size 8
usual=$took
measure story "$ending" --blocks 1000000 --region-size 100 --journal-size 2000
expect_about "$usual" 'a full copy while writes are held'

{
  printf 'promote a\ncrash b\n'
  seq -f 'write a %.0f x' 0 999999
  echo 'crash t'
  seq -f 'write a %.0f x' 0 50 999999
  echo 'restart b'
} > story
ending='1,020,000 acknowledged writes, none lost; the disks match'
measure story "$ending" --blocks 1000000 --region-size 50 --journal-size 8
usual=$took
measure story "$ending" --blocks 1000000 --region-size 50 --journal-size 5000
expect_about "$usual" 'a copy of marked blocks while writes are held'

# The leader's journal has every region, and the run ends before the discarded disk gets a block.
end_after_discard() {
  local leader=$1 other=$2 interruption=$3
  echo "promote $leader"
  seq -f "write $leader %.0f x" 0 25 1999999
  printf '%s\n' "crash $other" "swap $other" "restart $other" "${interruption/OTHER/$other}"
  echo "discard $other"
}

ending='80,000 acknowledged writes, none lost; the disks differ'
for interruption in 'crash OTHER after 1' hold; do
  end_after_discard b a "$interruption" > story
  measure story "$ending" --blocks 2000000 --region-size 25 --journal-size 80000
  usual=$took
  end_after_discard a b "$interruption" > story
  measure story "$ending" --blocks 2000000 --region-size 25 --journal-size 80000
  expect_about "$usual" "$interruption, and a discard"
done
