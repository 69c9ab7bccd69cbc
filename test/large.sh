#!/bin/sh
# Plays large volumes and long runs through the built program, $PROGRAM.
set -eu

expect_match() {
  tail -n 1 out | grep -q 'every rule held.*the disks match' || { tail -n 1 out; exit 1; }
}

# A full copy of a million blocks.
printf 'promote a\nwrite a 999999 x\ncrash b\nswap b\nrestart b\ndiscard b\n' > story
"$PROGRAM" --blocks 1000000 play story > out
grep -q 'a: copies blocks 0-999999$' out
expect_match

# The same with the largest volume, whose transcript is too long to keep.
"$PROGRAM" --blocks 10000000 play story | tail -n 1 > out
expect_match

# 100,000 writes in flight, and as many again waiting for room in the journal.
{
  printf 'promote a\nhold\n'
  for block in 0 4 8 12; do yes "write a $block x" | head -n 50000; done
  echo release
} > story
"$PROGRAM" play story > out
grep -q '200,000 acknowledged writes' out
expect_match

for seed in 1 2 3 4 5; do
  "$PROGRAM" --blocks 6 --region-size 2 random --seed "$seed" --steps 200000 > out
  expect_match
done

for seed in 1 2 3; do
  "$PROGRAM" --blocks 6 --region-size 2 random --failover --seed "$seed" --steps 200000 > out
  if grep '^client:' out; then exit 1; fi
  expect_match
done

# The client has 200,000 writes, whose oldest is pending behind as many others when a crashes.
{
  printf 'failover on\nhold\n'
  yes 'write a 0 x' | head -n 200000
  yes 'write 1 y' | head -n 200000
  printf 'crash a\nrelease\nrestart a\n'
} > story
"$PROGRAM" play story > out
grep -q '200,000 acknowledged writes' out
expect_match

# A flush of the largest volume, all of which is in the journal, leaves a restart nothing to copy.
{
  echo 'promote a'
  seq -f 'write a %.0f x' 0 1000 9999999
  printf 'flush a\ncrash a\nrestart a\n'
} > story
"$PROGRAM" --blocks 10000000 --region-size 1000 --journal-size 10000 play story |
  grep -E '^  a: (drops|marks|copies)|^audit' > out
grep -q 'a: drops blocks 0-9999999 from its journal$' out
grep -q 'a: copies no blocks$' out
expect_match
